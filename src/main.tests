// These tests run the real main, and the real C library, on a simulated machine.
import server/scenarios { CommandResult, run_command, write_file }
import ./helpers { field_of, plan_of }

// Runs the scene on a machine that has this plan in the file `plan`, and nothing in `empty`.
pub fn with_plan(plan: Str, scene: fn()) {
  scenarios.run(main, autostart: false, files: [("plan", plan), ("empty", "")], scene)
}

pub const price_plan =
  plan_of("db export", [field_of("price", "float %.2f")], offered: ["text exact"])

test "a headroom of 0 is refused by name" with scenarios {
  fields = [field_of("price", "double %.2f", headroom: 0)]
  plan = plan_of("db export", fields, offered: ["text exact"])
  with_plan(plan, () => {
    expect run_command("plan -", input: "price\n19.99\n") == CommandResult {
      exit_code: 2,
      stderr: "rehearse: plan: \"fields[0].headroom\": must be 1 to 18\n",
    }
  })
}

test "each kind of storage type is judged for room" with scenarios {
  fields = [
    field_of("low", "int8 uint8 exact", headroom: 1),
    field_of("high", "int8 uint8 exact", headroom: 1),
    field_of("six", "decimal(5,2) float %.2f", headroom: 2),
    field_of("seven", "double float %.2f", headroom: 3),
    field_of("none", "int8 int8 exact", headroom: 18),
  ]
  plan = plan_of("db cache export", fields, offered: ["int8", "int16", "float", "double"])
  with_plan(plan, () => {
    stdout = """
      low: int8 -> uint8 -> exact
        1 of 2 values preserved
        1 value first damaged at cache (uint8):
          line 2: -12 -> -12 -> rejected -> rejected
        no room for 1 more digit at cache (uint8)
        narrowest format: int8 (rehearsed as int8 -> int8 -> exact)

      high: int8 -> uint8 -> exact
        2 of 2 values preserved
        no room for 1 more digit at db (int8)
        narrowest format: int16 (rehearsed as int16 -> int16 -> exact)
          with int8, the type has no room for 1 more digit

      six: decimal(5,2) -> float -> %.2f
        2 of 2 values preserved
        no room for 2 more digits at db (decimal(5,2))
        narrowest format: float (rehearsed as float -> float -> %.2f)
          with int8, the chain damages line 2: 19.99 -> 20 -> 20 -> 20
          with int16, the chain damages line 2: 19.99 -> 20 -> 20 -> 20

      seven: double -> float -> %.2f
        2 of 2 values preserved
        no room for 3 more digits at cache (float)
        narrowest format: double (rehearsed as double -> double -> %.2f)
          with int8, the chain damages line 2: 19.99 -> 20 -> 20 -> 20
          with int16, the chain damages line 2: 19.99 -> 20 -> 20 -> 20
          with float, the type has no room for 3 more digits

      none: int8 -> int8 -> exact
        no values to rehearse

      FAILED: low

      """
    input = "low,high,six,seven,none\n-12,13,19.99,19.99,\n12,0,0.5,0.5,\n"
    expect run_command("plan -", input: input) == CommandResult { exit_code: 1, stdout }
  })
}

test "a fixed stage is judged for room too, and a sized decimal includes it" with scenarios {
  fields = [
    field_of("id", "int32 exact int32", identifier: true, headroom: 1),
    field_of("price", "double %.2f float", comparisons: [">= 19.99"], headroom: 2),
  ]
  plan = plan_of("legacy extract db", fields, fixed: "legacy extract")
  with_plan(plan, () => {
    stdout = """
      id: int32 -> exact -> int32
        2 of 2 values preserved
        no identifiers collide
        no room for 1 more digit at legacy (int32)
        no room for 1 more digit at db (int32)
        narrowest format: int64 (rehearsed as int32 -> exact -> int64)
          with int8, the chain damages line 2: 2147483000 -> 2147483000 -> 2147483000 -> rejected
          with int16, the chain damages line 2: 2147483000 -> 2147483000 -> 2147483000 -> rejected
          with int32, the type has no room for 1 more digit
          with float, the chain damages line 2: 2147483000 -> 2147483000 -> 2147483000 -> 2147483008

      price: double -> %.2f -> float
        1 of 2 values preserved
        1 value first damaged at db (float):
          line 2: 19.99 -> 19.9899999999999984368059... -> 19.99 -> 19.9899997711181640625
        price >= 19.99 changes its answer for 1 row:
          line 2: turns false at legacy: 19.99 -> 19.9899999999999984368059... -> 19.99 -> 19.9899997711181640625
        no room for 2 more digits at db (float)
        narrowest format: decimal(7,2) (rehearsed as double -> %.2f -> decimal(7,2))
          with int8, the chain damages line 2: 19.99 -> 19.9899999999999984368059... -> 19.99 -> 20
          with int16, the chain damages line 2: 19.99 -> 19.9899999999999984368059... -> 19.99 -> 20

      FAILED: price

      """
    input = "id,price\n2147483000,19.99\n2147483001,250.50\n"
    expect run_command("plan -", input: input) == CommandResult { exit_code: 1, stdout }
  })
}

test "every stage without room is listed in order, and the run still passes" with scenarios {
  fields = [field_of("n", "uint8 int8 %.0f int8", headroom: 2)]
  plan = plan_of("a b c d", fields, fixed: "b", offered: [])
  with_plan(plan, () => {
    stdout = """
      n: uint8 -> int8 -> %.0f -> int8
        1 of 1 value preserved
        no room for 2 more digits at a (uint8)
        no room for 2 more digits at b (int8)
        no room for 2 more digits at d (int8)
        narrowest format: none of those offered

      PASSED

      """
    expect run_command("plan -", input: "n\n3\n") == CommandResult { stdout }
  })
}

test "an export is judged for room, which refuses no offer" with scenarios {
  fields = [
    field_of("id", "int32 int64 %g", identifier: true, headroom: 4),
    field_of("price", "%.5e %.2f %.5g", headroom: 2),
    field_of("ref", "int64 %.0f exact", headroom: 1),
  ]
  plan = plan_of("source db export", fields, fixed: "source", offered: ["int64"])
  with_plan(plan, () => {
    stdout = """
      id: int32 -> int64 -> %.6g
        1 of 1 value preserved
        no identifiers collide
        no room for 4 more digits at source (int32)
        no room for 4 more digits at export (%.6g)
        narrowest format: int64 (rehearsed as int32 -> int64 -> %.6g)

      price: %.5e -> %.2f -> %.5g
        1 of 1 value preserved
        no room for 2 more digits at export (%.5g)
        narrowest format: no storage type can change

      ref: int64 -> %.0f -> exact
        1 of 1 value preserved
        no room for 1 more digit at db (%.0f)
        narrowest format: no storage type can change

      PASSED

      """
    expect run_command("plan -", input: "id,price,ref\n654321,19.99,123456789012345\n")
      == CommandResult { stdout }
  })
}

test "other columns may have names in another encoding" with scenarios {
  with_plan(price_plan, () => {
    // These are the Russian for name and sex, in Windows-1251.
    (name, sex): (List<u8>, List<u8>) = ([0xc8, 0xec, 0xff], [0xcf, 0xee, 0xeb])
    write_file("people", concat(["price,", name, ",", sex, "\n19.99,", name, ",", sex, "\n"]))
    outcome = run_command("plan people")
    expect outcome.stderr == "" and outcome.exit_code == 0
    expect outcome.stdout.contains("1 of 1 value preserved")
  })
}

test "input that can't be used gives no verdict" with scenarios {
  with_plan(price_plan, () => {
    expect run_command("plan absent")
      == CommandResult { exit_code: 2, stderr: "rehearse: absent: no such file or folder\n" }
    expect run_command("plan empty") == CommandResult {
      exit_code: 2,
      stderr: "rehearse: empty: there's no column named \"price\"\n",
    }

    expect run_command("empty empty") is CommandResult { exit_code: 2, stdout: "", .. }
    expect run_command("plan") is CommandResult { exit_code: 2, stdout: "", .. }
  })
}

test "a dataset with no values in any field gives no verdict" with scenarios {
  plan = plan_of("db export", [field_of("price", "double %.2f")], offered: ["text exact"])
  with_plan(plan, () => {
    write_file(
      "extract",
      each("name,price\n", "name,price\nbolt,\nnut, \n", "price", "n,price\n1,\n"),
    )
    expect run_command("plan extract") == CommandResult {
      exit_code: 2,
      stderr: "rehearse: extract: the dataset has no values to rehearse\n",
    }
  })
}

const qty = field_of("qty", "int8 exact")
const price = field_of("price", "double %.2f", comparisons: [">= 19.99"])
const weight = field_of("weight", "float %.1f")
const order_plan = plan_of("db export", [qty, price, weight])
const orders = "qty,note,price,weight\n3,a,19.99,1.5\n300,b,5.00,2.25\n12,c,120.50,0.125\n"

test "fields that are left out are counted, and don't fail the run" with scenarios {
  with_plan(order_plan, () => {
    stdout = """
      price: double -> %.2f
        3 of 3 values preserved
        price >= 19.99 changes its answer for 1 row:
          line 2: turns false at db, but ends true: 19.99 -> 19.9899999999999984368059... -> 19.99
        narrowest format: decimal(5,2) exact (rehearsed as decimal(5,2) -> exact)
          with int8 exact, the chain damages line 2: 19.99 -> 20 -> 20
          with int16 exact, the chain damages line 2: 19.99 -> 20 -> 20

      2 fields left out
      PASSED

      """
    expect run_command("--only price plan -", input: orders) == CommandResult { stdout }
  })
}

test "named fields are reported in the plan's order, once each" with scenarios {
  with_plan(order_plan, () => {
    stdout = """
      qty: int8 -> exact
        2 of 3 values preserved
        1 value first damaged at db (int8):
          line 3: 300 -> rejected -> rejected
        narrowest format: int16 exact (rehearsed as int16 -> exact)
          with int8 exact, the chain damages line 3: 300 -> rejected -> rejected

      weight: float -> %.1f
        1 of 3 values preserved
        2 values first damaged at export (%.1f):
          line 3: 2.25 -> 2.25 -> 2.2
          and 1 more
        narrowest format: decimal(4,3) exact (rehearsed as decimal(4,3) -> exact)
          with int8 exact, the chain damages line 2: 1.5 -> 2 -> 2
          with int16 exact, the chain damages line 2: 1.5 -> 2 -> 2

      1 field left out
      FAILED: qty, weight

      """
    expect run_command("--only weight --only qty --only weight -n 1 plan -", input: orders)
      == CommandResult { exit_code: 1, stdout }
  })
}

test "if every field is named, none is said to be left out" with scenarios {
  with_plan(plan_of("db export", [qty, price]), () => {
    stdout = """
      qty: int8 -> exact
        1 of 1 value preserved
        narrowest format: int8 exact (rehearsed as int8 -> exact)

      price: double -> %.2f
        1 of 1 value preserved
        price >= 19.99 never changes its answer
        narrowest format: int8 exact (rehearsed as int8 -> exact)

      PASSED

      """
    expect run_command("--only price --only qty plan -", input: "qty,price\n3,5.00\n")
      == CommandResult { stdout }
  })
}

test "a name that isn't a field is refused, before the dataset is read" with scenarios {
  with_plan(order_plan, () => {
    (name, data) = (each("note", "Price", "price,qty"), each("-", "absent"))
    expect run_command("--only price --only {name} plan {data}", input: orders) == CommandResult {
      exit_code: 2,
      stderr: "rehearse: plan: there's no field named \"{name}\"\n",
    }
  })
}

test "a column that isn't needed may be missing, or not be numbers" with scenarios {
  fields = [
    field_of("total", "double double %.2f"),
    field_of("id", "int32 float %.0f", identifier: true, headroom: 2),
    field_of("tax", "double double %.2f"),
  ]
  plan = plan_of("db cache export", fields, fixed: "export", offered: ["int16", "int32", "int64"])
  with_plan(plan, () => {
    stdout = """
      id: int32 -> float -> %.0f
        1 of 2 values preserved
        1 value first damaged at cache (float):
          line 3: 16777217 -> 16777217 -> 16777216 -> 16777216
        2 identifiers become 16777216 at cache (float):
          line 2: 16777216
          line 3: 16777217
        no room for 2 more digits at cache (float)
        narrowest format: int32 (rehearsed as int32 -> int32 -> %.0f)
          with int16, the chain damages line 2: 16777216 -> rejected -> rejected -> rejected

      2 fields left out
      FAILED: id

      """
    expect run_command("--only id plan -", input: "id,total\n16777216,NULL\n16777217,12.50\n")
      == CommandResult { exit_code: 1, stdout }
  })
}

test "a named field's cells have to be numbers, and one has to have a value" with scenarios {
  with_plan(order_plan, () => {
    (rows, complaint) = each(
      ("3,,1.5\n4,,2.5\n", "the dataset has no values to rehearse"),
      ("NULL,5.00,1.5\n4,n/a,2.5\n", `line 3, column price: "n/a" isn't a decimal number`),
    )
    expect run_command("--only price plan -", input: "qty,price,weight\n{rows}")
      == CommandResult { exit_code: 2, stderr: "rehearse: -: {complaint}\n" }
  })
}

test "a mistake in a field that's left out is still refused" with scenarios {
  plan = plan_of("db export", [field_of("qty", "int8 exact", headroom: 19), price, weight])
  with_plan(plan, () => {
    expect run_command("--only price plan -", input: orders) == CommandResult {
      exit_code: 2,
      stderr: "rehearse: plan: \"fields[0].headroom\": must be 1 to 18\n",
    }
  })
}

const balance_and_limit = [
  field_of("balance", "decimal(9,2) %.2f", comparisons: ["<= limit"]),
  field_of("limit", "float %.2f"),
]

test "a named field is compared with one that's left out, on its planned chain" with scenarios {
  with_plan(plan_of("db export", balance_and_limit, offered: ["text exact"]), () => {
    stdout = """
      balance: decimal(9,2) -> %.2f
        2 of 2 values preserved
        balance <= limit changes its answer for 1 row:
          line 2: turns false at db, but ends true: 0.70 -> 0.7 -> 0.7, against 0.70 -> 0.699999988079071044921875 -> 0.7
        narrowest format: text exact (rehearsed as text -> exact)
          but with limit as planned, balance <= limit turns false at db on line 2

      1 field left out
      PASSED

      """
    expect run_command("--only balance plan -", input: "balance,limit\n0.70,0.70\n1,16777217\n")
      == CommandResult { stdout }
  })
}

test "an offer is still refused for a left-out field's comparison" with scenarios {
  with_plan(plan_of("db export", balance_and_limit, offered: ["float", "decimal(9,2)"]), () => {
    stdout = """
      limit: float -> %.2f
        1 of 1 value preserved
        narrowest format: decimal(9,2) (rehearsed as decimal(9,2) -> %.2f)
          with float, the chain changes balance <= limit on line 2: 0.70 -> 0.699999988079071044921875 -> 0.7

      1 field left out
      PASSED

      """
    expect run_command("--only limit plan -", input: "balance,limit\n0.70,0.70\n0.001,\n")
      == CommandResult { stdout }
  })
}

test "the other side of a comparison is needed, but its values give no verdict" with scenarios {
  with_plan(plan_of("db export", balance_and_limit, offered: ["text exact"]), () => {
    (name, other) = each(("balance", "limit"), ("limit", "balance"))
    (input, complaint) = each(
      ("{name}\n1\n", "there's no column named \"{other}\""),
      ("{name},{other}\n1,NULL\n", "line 2, column {other}: \"NULL\" isn't a decimal number"),
      ("{name},{other}\n,1\n", "the dataset has no values to rehearse"),
    )
    expect run_command("--only {name} plan -", input: input)
      == CommandResult { exit_code: 2, stderr: "rehearse: -: {complaint}\n" }
  })
}

test "the help shows --only" with scenarios {
  with_plan(price_plan, () => {
    expect run_command("--help").stdout.contains("--only COLUMN")
  })
}

const readme: Str = embed "../README.md"
const example_plan: Str = embed "../example/plan.json"
const example_data: Str = embed "../example/accounts.csv"

test "the README shows the example's files and its report" with scenarios {
  with_plan(example_plan, () => {
    write_file("accounts", example_data)
    outcome = run_command("plan accounts")
    expect outcome.exit_code == 1 and readme.contains("```text\n{outcome.stdout}```")
    expect readme.contains(example_plan) and readme.contains(example_data)
  })
}
