import ./helpers { FieldSource, field_of, plan_of, samples_of }

fn complaint(source: Str) -> Text {
  _ = Plan.parse(source) catch e { return e.message }
  "none"
}

// Tries a plan of one stage that has these fields.
fn complaint_about(fields: [FieldSource]) -> Text { complaint(plan_of("db", fields)) }

const price = field_of("price", "float")

test "a plan needs stages and fields, with distinct names" {
  expect complaint_about([price]) == "none"
  expect complaint_about([]) == `"fields": must have at least 1 item`
  expect complaint_about([price, price]) == `the column "price" is listed twice`
  expect complaint(plan_of("", [price])) == `"stages": must have at least 1 item`
  expect complaint(plan_of("a a", [price])) == `the stage "a" is listed twice`
}

test "a field needs a known format for each stage" {
  expect complaint_about([field_of("x", "float %g")]) == "x needs one format for each stage: db"
  expect complaint_about([field_of("x", "%n")]).contains("must be a format")
}

test "a misspelled key isn't ignored" {
  source = plan_of("db", [field_of("x", "float", identifier: true)])
  expect complaint(source.replace("identifier", "identifer"))
    == `"fields[0]": line 1: identifer isn't allowed here. Did you mean identifier?`
}

test "a comparison can only name a field of the plan" {
  cost = field_of("cost", "float", comparisons: ["> 0", "< price"])
  expect complaint_about([cost, price]) == "none"
  expect complaint_about([cost]) == `cost is compared with "price", which isn't a number or a field`
}

test "a comparison with a field whose name is a number is refused" {
  last_year = field_of("2023", "int8")
  expect complaint_about([last_year, field_of("2024", "int8", comparisons: ["> 2023"])])
    == `2024 is compared with "2023", which is both a number and a field: `
      + "rename that column, or spell the number another way"
  expect complaint_about([last_year, field_of("2024", "int8", comparisons: ["> 2023.0"])]) == "none"
}

test "fixed stages are found by name, in any order" {
  fields = [field_of("x", "text text text")]
  expect Plan.parse(plan_of("a b c", fields, fixed: "c a c")).fixed_stages().positions == [0, 2]
  expect Plan.parse(plan_of("a b c", fields, fixed: each(none, some("")))).fixed_stages().is_empty()
}

fn offers(source: Str, numbers: Str) -> List<Text> {
  Plan.parse(source).offers_for(samples_of(numbers)).map(each => "{each}")
}

test "the default offers begin with a decimal if any value is written with places" {
  source = plan_of("db", [price])
  usual = offers(source, "1 1e3 1.5e1 2.")
  expect usual.size == 7 and usual[0] == "int8 exact"
  with_places = offers(source, each("1 2.5", "1 20.00", "10e-1 1"))
  expect with_places[0] == "decimal exact" and with_places[1..] == usual
}

test "a plan's own offers gain nothing, and can't be null" {
  expect offers(plan_of("db", [price], offered: ["int8"]), "2.5") == ["int8"]
  without_offers = plan_of("db", [price], offered: [])
  expect offers(without_offers, "2.5").is_empty()
  expect offers(without_offers.replace("[]", "null"), "2.5") fails Invalid {
    message: `"offered": is null`,
  }
}

// Tries a field whose headroom is this JSON value.
fn complaint_about_headroom(value: Str) -> Text {
  complaint(plan_of("db", [field_of("x", "float", headroom: 99)]).replace("99", value))
}

test "a headroom is a whole number from 1 to 18" {
  expect complaint_about_headroom(each("1", "18")) == "none"
  expect complaint_about_headroom(each("0", "19", "-1", "1.5", "2.0", `"2"`, "null", "true"))
    .starts_with(`"fields[0].headroom": `)
}
