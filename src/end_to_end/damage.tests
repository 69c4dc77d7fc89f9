// Which values are preserved, the stages that are blamed for the others, and the verdict.
import server/scenarios { CommandResult, run_command }
import /src/helpers { field_of, plan_of }
import /src/main { price_plan, with_plan }

test "a migration that preserves everything passes" with scenarios {
  with_plan(price_plan, () => {
    stdout = """
      price: float -> %.2f
        2 of 2 values preserved
        narrowest format: text exact (rehearsed as text -> exact)

      PASSED

      """
    expect run_command("plan -", input: "price\n19.99\n0.1\n") == CommandResult { stdout }
  })
}

test "damaged values are listed under their stage" with scenarios {
  with_plan(price_plan, () => {
    stdout = """
      price: float -> %.2f
        1 of 5 values preserved
        3 values first damaged at db (float):
          line 3: 1234567.89 -> 1234567.875 -> 1234567.88
          line 5: 1e39 -> inf -> inf
          and 1 more
        1 value first damaged at export (%.2f):
          line 4: 0.001 -> 0.00100000004749745130538940... -> 0
        narrowest format: text exact (rehearsed as text -> exact)

      FAILED: price

      """
    input = "price\n19.99\n1234567.89\n0.001\n1e39\n16777217\n"
    expect run_command("plan - --examples 2", input: input)
      == CommandResult { exit_code: 1, stdout }
  })
}

test "a round value's blame can skip the stage that first changed it" with scenarios {
  fields = [field_of("total", "float int32"), field_of("price", "float decimal(19,4)")]
  plan = plan_of("cache db", fields, offered: [])
  with_plan(plan, () => {
    stdout = """
      total: float -> int32
        0 of 2 values preserved
        1 value first damaged at cache (float):
          line 3: 25000000001 -> 24999999488 -> rejected
        1 value first damaged at db (int32):
          line 2: 25000000000 -> 24999999488 -> rejected
        narrowest format: none of those offered

      price: float -> decimal(19,4)
        1 of 2 values preserved
        1 value first damaged at cache (float):
          line 2: 8221.77 -> 8221.76953125 -> 8221.7695
        narrowest format: none of those offered

      FAILED: total, price

      """
    input = "total,price\n25000000000,8221.77\n25000000001,0.5\n"
    expect run_command("plan -", input: input) == CommandResult { exit_code: 1, stdout }
  })
}

test "one bad value fails the run, whichever row and field it's in" with scenarios {
  fields = [field_of("count", "int8 exact"), field_of("price", "float %.2f")]
  plan = plan_of("db export", fields, offered: ["text exact"])
  with_plan(plan, () => {
    (row, verdict) = each(("128,1\n", "FAILED: count\n"), ("1,0.001\n", "FAILED: price\n"))
    good = "1,1\n".repeat(1100)
    outcome = run_command("plan -", input: "count,price\n" + each(row + good, good + row))
    expect outcome.exit_code == 1
      and outcome.stdout.ends_with(verdict)
      and outcome.stdout.contains("1,100 of 1,101 values preserved")
  })
}
