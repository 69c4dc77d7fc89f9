import ./helpers { samples_of }

fn complaint(source: Str) -> Text {
  _ = Plan.parse(source) catch e { return e.message }
  "none"
}

// Tries a plan of one stage that has these fields.
fn complaint_about(fields: Str) -> Text {
  complaint(`{"stages": ["db"], "fields": [` + fields + "]}")
}

const price = `{"column": "price", "formats": ["float"]}`

test "a plan needs stages and fields, with distinct names" {
  expect complaint_about(price) == "none"
  expect complaint_about("") == `"fields": must have at least 1 item`
  expect complaint_about("{price}, {price}") == `the column "price" is listed twice`
  expect complaint(`{"stages": [], "fields": [` + price + "]}")
    == `"stages": must have at least 1 item`
  expect complaint(`{"stages": ["a", "a"], "fields": [` + price + "]}")
    == `the stage "a" is listed twice`
}

test "a field needs a known format for each stage" {
  expect complaint_about(`{"column": "x", "formats": ["float", "%g"]}`)
    == "x needs one format for each stage: db"
  expect complaint_about(`{"column": "x", "formats": ["%n"]}`).contains("must be a format")
}

test "a misspelled key isn't ignored" {
  expect complaint_about(`{"column": "x", "formats": ["float"], "identifer": true}`)
    == `"fields[0]": line 1: identifer isn't allowed here. Did you mean identifier?`
}

test "a comparison can only name a field of the plan" {
  cost = `{"column": "cost", "formats": ["float"], "comparisons": ["> 0", "< price"]}`
  expect complaint_about("{cost}, {price}") == "none"
  expect complaint_about(cost) == `cost is compared with "price", which isn't a number or a field`
}

test "a comparison with a field whose name is a number is refused" {
  last_year = `{"column": "2023", "formats": ["int8"]}`
  this_year = `{"column": "2024", "formats": ["int8"], "comparisons": ["> 2023"]}`
  expect complaint_about("{last_year}, {this_year}")
    == `2024 is compared with "2023", which is both a number and a field: `
      + "rename that column, or spell the number another way"
  expect complaint_about("{last_year}, {this_year.replace("> 2023", "> 2023.0")}") == "none"
}

test "fixed stages are found by name, in any order" {
  fields = `"fields": [{"column": "x", "formats": ["text", "text", "text"]}]}`
  start = `{"stages": ["a", "b", "c"], `
  expect Plan.parse(start + `"fixed": ["c", "a", "c"], ` + fields).fixed_stages() == [0, 2]
  expect Plan.parse(start + each("", `"fixed": [], `) + fields).fixed_stages().is_empty()
}

fn offers(listed: Str, numbers: Str) -> List<Text> {
  plan = Plan.parse(`{"stages": ["db"], ` + listed + `"fields": [` + price + "]}")
  plan.offers_for(samples_of(numbers)).map(each => "{each}")
}

test "the default offers begin with a decimal if any value is written with places" {
  usual = offers("", "1 1e3 1.5e1 2.")
  expect usual.size == 7 and usual[0] == "int8 exact"
  with_places = offers("", each("1 2.5", "1 20.00", "10e-1 1"))
  expect with_places[0] == "decimal exact" and with_places[1..] == usual
}

test "a plan's own offers gain nothing, and can't be null" {
  expect offers(`"offered": ["int8"], `, "2.5") == ["int8"]
  expect offers(`"offered": [], `, "2.5").is_empty()
  expect offers(`"offered": null, `, "2.5") fails Invalid { message: `"offered": is null` }
}

test "a headroom is a whole number from 1 to 18" {
  start = `{"column": "x", "formats": ["float"], "headroom": `
  expect complaint_about(start + each("1", "18") + "}") == "none"
  expect complaint_about(start + each("0", "19", "-1", "1.5", "2.0", `"2"`, "null", "true") + "}")
    .starts_with(`"fields[0].headroom": `)
}
