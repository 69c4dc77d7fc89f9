// Plans with stages that an offer can't change.
import server/scenarios { CommandResult, run_command }
import /src/helpers { field_of, plan_of }
import /src/main { with_plan }

test "an unknown fixed stage is refused by name" with scenarios {
  plan = plan_of("db export", [field_of("price", "double %.2f")], fixed: "warehouse")
  with_plan(plan, () => {
    expect run_command("plan -", input: "price\n19.99\n") == CommandResult {
      exit_code: 2,
      stderr: "rehearse: plan: \"warehouse\" is fixed, but isn't a stage\n",
    }
  })
}

test "offers are judged on the whole chain, and need an open storage type" with scenarios {
  fields = [
    field_of("rate", "text float double"),
    field_of("fee", "decimal(9,2) %.2f text"),
    field_of("zip", "int32 text exact", identifier: true),
  ]
  plan = plan_of("source db api", fields, fixed: "source api", offered: [
    "double %.15g", "decimal", "text exact",
  ])
  with_plan(plan, () => {
    stdout = """
      rate: text -> float -> double
        1 of 2 values preserved
        1 value first damaged at db (float):
          line 2: 0.1 -> 0.1 -> 0.100000001490116119384765... -> 0.100000001490116119384765...
        narrowest format: none of those offered
          with decimal(2,2), the chain damages line 2: 0.1 -> 0.1 -> 0.1 -> 0.100000000000000005551115...
          with double, the chain damages line 2: 0.1 -> 0.1 -> 0.100000000000000005551115... -> 0.100000000000000005551115...
          with text, the chain damages line 2: 0.1 -> 0.1 -> 0.1 -> 0.100000000000000005551115...

      fee: decimal(9,2) -> %.2f -> text
        1 of 1 value preserved
        narrowest format: no storage type can change

      zip: int32 -> text -> exact
        2 of 2 values preserved
        no identifiers collide
        leading zeros lost at source (int32) in 1 row:
          line 2: 02134 -> 2134 -> 2134 -> 2134
        narrowest format: none of those offered
          with decimal(5,0), the chain drops leading zeros on line 2: 02134 -> 2134 -> 2134 -> 2134
          with double, the chain drops leading zeros on line 2: 02134 -> 2134 -> 2134 -> 2134
          with text, the chain drops leading zeros on line 2: 02134 -> 2134 -> 2134 -> 2134

      FAILED: rate, zip

      """
    input = "rate,fee,zip\n0.1,2.50,02134\n0.25,,10001\n"
    expect run_command("plan -", input: input) == CommandResult { exit_code: 1, stdout }
  })
}

test "an offer's export goes to an open stage, where a changed answer refuses it" with scenarios {
  fields = [field_of("price", "double %.1f decimal(9,2)", comparisons: [">= 19.99"])]
  plan = plan_of("legacy extract db", fields, fixed: "legacy", offered: [
    "decimal", "decimal exact", "decimal %.2f",
  ])
  with_plan(plan, () => {
    stdout = """
      price: double -> %.1f -> decimal(9,2)
        1 of 2 values preserved
        1 value first damaged at extract (%.1f):
          line 2: 19.99 -> 19.9899999999999984368059... -> 20 -> 20
        price >= 19.99 changes its answer for 1 row:
          line 2: turns false at legacy, but ends true: 19.99 -> 19.9899999999999984368059... -> 20 -> 20
        narrowest format: decimal(4,2) %.2f (rehearsed as double -> %.2f -> decimal(4,2))
          with decimal(4,2), the chain damages line 2: 19.99 -> 19.9899999999999984368059... -> 20 -> 20
          with decimal(4,2) exact, the chain changes price >= 19.99 on line 2: 19.99 -> 19.9899999999999984368059... -> 19.9899999999999984368059... -> 19.99

      FAILED: price

      """
    input = "price\n19.99\n5\n"
    expect run_command("plan -", input: input) == CommandResult { exit_code: 1, stdout }
  })
}
