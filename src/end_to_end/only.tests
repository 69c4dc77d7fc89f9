// Rehearsing just the fields that --only names.
import server/scenarios { CommandResult, run_command, write_file }
import /src/helpers { field_of, plan_of }
import /src/main { with_plan }

const qty = field_of("qty", "int8 exact")
const price = field_of("price", "double %.2f", comparisons: [">= 19.99"])
const weight = field_of("weight", "float %.1f")
const order_plan = plan_of("db export", [qty, price, weight])
const orders = "qty,note,price,weight\n3,a,19.99,1.5\n300,b,5.00,2.25\n12,c,120.50,0.125\n"

// The report

test "fields that are left out are counted, and don't fail the run" with scenarios {
  with_plan(order_plan, () => {
    stdout = """
      price: double -> %.2f
        3 of 3 values preserved
        price >= 19.99 changes its answer for 1 row:
          line 2: turns false at db, but ends true: 19.99 -> 19.9899999999999984368059... -> 19.99
        narrowest format: decimal(5,2) exact (rehearsed as decimal(5,2) -> exact)
          with int8 exact, the chain damages line 2: 19.99 -> 20 -> 20
          with int16 exact, the chain damages line 2: 19.99 -> 20 -> 20

      2 fields left out
      PASSED

      """
    expect run_command("--only price plan -", input: orders) == CommandResult { stdout }
  })
}

test "named fields are reported in the plan's order, once each" with scenarios {
  with_plan(order_plan, () => {
    stdout = """
      qty: int8 -> exact
        2 of 3 values preserved
        1 value first damaged at db (int8):
          line 3: 300 -> rejected -> rejected
        narrowest format: int16 exact (rehearsed as int16 -> exact)
          with int8 exact, the chain damages line 3: 300 -> rejected -> rejected

      weight: float -> %.1f
        1 of 3 values preserved
        2 values first damaged at export (%.1f):
          line 3: 2.25 -> 2.25 -> 2.2
          and 1 more
        narrowest format: decimal(4,3) exact (rehearsed as decimal(4,3) -> exact)
          with int8 exact, the chain damages line 2: 1.5 -> 2 -> 2
          with int16 exact, the chain damages line 2: 1.5 -> 2 -> 2

      1 field left out
      FAILED: qty, weight

      """
    expect run_command("--only weight --only qty --only weight -n 1 plan -", input: orders)
      == CommandResult { exit_code: 1, stdout }
  })
}

test "if every field is named, none is said to be left out" with scenarios {
  with_plan(plan_of("db export", [qty, price]), () => {
    stdout = """
      qty: int8 -> exact
        1 of 1 value preserved
        narrowest format: int8 exact (rehearsed as int8 -> exact)

      price: double -> %.2f
        1 of 1 value preserved
        price >= 19.99 never changes its answer
        narrowest format: int8 exact (rehearsed as int8 -> exact)

      PASSED

      """
    expect run_command("--only price --only qty plan -", input: "qty,price\n3,5.00\n")
      == CommandResult { stdout }
  })
}

// What's checked and read

test "a name that isn't a field is refused, before the dataset is read" with scenarios {
  with_plan(order_plan, () => {
    (name, data) = (each("note", "Price", "price,qty"), each("-", "absent"))
    expect run_command("--only price --only {name} plan {data}", input: orders) == CommandResult {
      exit_code: 2,
      stderr: "rehearse: plan: there's no field named \"{name}\"\n",
    }
  })
}

test "a mistake in a field that's left out is still refused" with scenarios {
  plan = plan_of("db export", [field_of("qty", "int8 exact", headroom: 19), price, weight])
  with_plan(plan, () => {
    expect run_command("--only price plan -", input: orders) == CommandResult {
      exit_code: 2,
      stderr: "rehearse: plan: \"fields[0].headroom\": must be 1 to 18\n",
    }
  })
}

test "a column that isn't needed may be missing, or not be numbers" with scenarios {
  fields = [
    field_of("total", "double double %.2f"),
    field_of("id", "int32 float %.0f", identifier: true, headroom: 2),
    field_of("tax", "double double %.2f"),
  ]
  plan = plan_of("db cache export", fields, fixed: "export", offered: ["int16", "int32", "int64"])
  with_plan(plan, () => {
    stdout = """
      id: int32 -> float -> %.0f
        1 of 2 values preserved
        1 value first damaged at cache (float):
          line 3: 16777217 -> 16777217 -> 16777216 -> 16777216
        2 identifiers become 16777216 at cache (float):
          line 2: 16777216
          line 3: 16777217
        no room for 2 more digits at cache (float)
        narrowest format: int32 (rehearsed as int32 -> int32 -> %.0f)
          with int16, the chain damages line 2: 16777216 -> rejected -> rejected -> rejected

      2 fields left out
      FAILED: id

      """
    expect run_command("--only id plan -", input: "id,total\n16777216,NULL\n16777217,12.50\n")
      == CommandResult { exit_code: 1, stdout }
  })
}

test "a named field's cells have to be numbers, and one has to have a value" with scenarios {
  with_plan(order_plan, () => {
    (rows, complaint) = each(
      ("3,,1.5\n4,,2.5\n", "the dataset has no values to rehearse"),
      ("NULL,5.00,1.5\n4,n/a,2.5\n", `line 3, column price: "n/a" isn't a decimal number`),
    )
    expect run_command("--only price plan -", input: "qty,price,weight\n{rows}")
      == CommandResult { exit_code: 2, stderr: "rehearse: -: {complaint}\n" }
  })
}

// Comparisons with a field that's left out

const balance_and_limit = [
  field_of("balance", "decimal(9,2) %.2f", comparisons: ["<= limit"]),
  field_of("limit", "float %.2f"),
]

test "a named field is compared with one that's left out, on its planned chain" with scenarios {
  with_plan(plan_of("db export", balance_and_limit, offered: ["text exact"]), () => {
    stdout = """
      balance: decimal(9,2) -> %.2f
        2 of 2 values preserved
        balance <= limit changes its answer for 1 row:
          line 2: turns false at db, but ends true: 0.70 -> 0.7 -> 0.7, against 0.70 -> 0.699999988079071044921875 -> 0.7
        narrowest format: text exact (rehearsed as text -> exact)
          but with limit as planned, balance <= limit turns false at db on line 2

      1 field left out
      PASSED

      """
    expect run_command("--only balance plan -", input: "balance,limit\n0.70,0.70\n1,16777217\n")
      == CommandResult { stdout }
  })
}

test "an offer is still refused for a left-out field's comparison" with scenarios {
  with_plan(plan_of("db export", balance_and_limit, offered: ["float", "decimal(9,2)"]), () => {
    stdout = """
      limit: float -> %.2f
        1 of 1 value preserved
        narrowest format: decimal(9,2) (rehearsed as decimal(9,2) -> %.2f)
          with float, the chain changes balance <= limit on line 2: 0.70 -> 0.699999988079071044921875 -> 0.7

      1 field left out
      PASSED

      """
    expect run_command("--only limit plan -", input: "balance,limit\n0.70,0.70\n0.001,\n")
      == CommandResult { stdout }
  })
}

test "the other side of a comparison is needed, but its values give no verdict" with scenarios {
  with_plan(plan_of("db export", balance_and_limit, offered: ["text exact"]), () => {
    (name, other) = each(("balance", "limit"), ("limit", "balance"))
    (input, complaint) = each(
      ("{name}\n1\n", "there's no column named \"{other}\""),
      ("{name},{other}\n1,NULL\n", "line 2, column {other}: \"NULL\" isn't a decimal number"),
      ("{name},{other}\n,1\n", "the dataset has no values to rehearse"),
    )
    expect run_command("--only {name} plan -", input: input)
      == CommandResult { exit_code: 2, stderr: "rehearse: -: {complaint}\n" }
  })
}

test "a field that's compared with a named one is only needed to try offers" with scenarios {
  fields = [field_of("balance", "int32", comparisons: ["<= limit"]), field_of("limit", "int32")]
  with_plan(plan_of("db", fields), () => {
    expect run_command("--only limit plan -", input: "limit\n500\n") == CommandResult {
      exit_code: 2,
      stderr: "rehearse: -: there's no column named \"balance\"\n",
    }

    write_file("plan", plan_of("db", fields, offered: []))
    stdout = """
      limit: int32
        1 of 1 value preserved
        narrowest format: none of those offered

      1 field left out
      PASSED

      """
    expect run_command("--only limit plan -", input: "limit\n500\n") == CommandResult { stdout }
  })
}
