// Comparisons on the planned chains. Those on other chains are in advice.tests and warnings.tests.
import server/scenarios { CommandResult, run_command }
import /src/helpers { field_of, plan_of }
import /src/main { with_plan }

// Changed answers

test "a comparison's changed answers are listed" with scenarios {
  fields = [
    field_of("cost", "int8 exact", comparisons: ["> 0", ">= 2", "< price"]),
    field_of("price", "float %.2f"),
  ]
  plan = plan_of("db export", fields, offered: ["text exact"])
  with_plan(plan, () => {
    stdout = """
      cost: int8 -> exact
        1 of 2 values preserved
        1 value first damaged at db (int8):
          line 3: 1.5 -> 2 -> 2
        cost > 0 never changes its answer
        cost >= 2 changes its answer for 1 row:
          line 3: turns true at db: 1.5 -> 2 -> 2
        cost < price changes its answer for 1 row:
          line 3: turns false at db: 1.5 -> 2 -> 2, against 1.75 -> 1.75 -> 1.75
        narrowest format: text exact (rehearsed as text -> exact)

      price: float -> %.2f
        1 of 1 value preserved
        narrowest format: text exact (rehearsed as text -> exact)
          but with cost as planned, cost < price turns false at db on line 3

      FAILED: cost

      """
    expect run_command("plan -", input: "cost,price\n1,\n1.5,1.75\n")
      == CommandResult { exit_code: 1, stdout }
  })
}

test "an answer that changes back is listed, but doesn't fail" with scenarios {
  fields = [field_of("rate", "float %g", comparisons: ["> 0.1"])]
  plan = plan_of("db export", fields, offered: ["text exact"])
  with_plan(plan, () => {
    outcome = run_command("plan -", input: "rate\n0.1\n")
    expect outcome.exit_code == 0
      and outcome.stdout.contains("line 2: turns true at db, but ends false")
  })
}

test "every one of a field's comparisons is reported" with scenarios {
  fields = [field_of("n", "int8 exact", comparisons: List.filled_by(40, limit => "> {limit}"))]
  with_plan(plan_of("db export", fields, offered: ["text exact"]), () => {
    stdout = run_command("plan -", input: "n\n39.4\n").stdout
    for limit in 0..39 {
      expect stdout.contains("  n > {limit} never changes its answer\n")
    }

    expect stdout.contains("  n > 39 changes its answer for 1 row:\n")
  })
}

// Lost answers

test "a row has no answer if the other field's value is rejected" with scenarios {
  fields = [field_of("balance", "int32", comparisons: ["<= limit"]), field_of("limit", "int8")]
  plan = plan_of("db", fields)
  with_plan(plan, () => {
    stdout = """
      balance: int32
        2 of 2 values preserved
        balance <= limit loses its answer for 1 row:
          line 2: no answer at db: 100 -> 100, against 5000 -> rejected
        narrowest format: int8 exact (rehearsed as int8 -> exact)

      1 field left out
      PASSED

      """
    expect run_command("--only balance plan -", input: "balance,limit\n100,5000\n100,120\n,5000\n")
      == CommandResult { stdout }
  })
}

test "lost answers follow the changed ones, and no row is in both" with scenarios {
  plan = plan_of("cache db", [field_of("qty", "int32 int8", comparisons: ["> 200"])], offered: [])
  with_plan(plan, () => {
    stdout = """
      qty: int32 -> int8
        1 of 4 values preserved
        2 values first damaged at cache (int32):
          line 2: 200.4 -> 200 -> rejected
          line 5: 3000000000 -> rejected -> rejected
        1 value first damaged at db (int8):
          line 3: 5000 -> 5000 -> rejected
        qty > 200 changes its answer for 1 row:
          line 2: turns false at cache: 200.4 -> 200 -> rejected
        qty > 200 loses its answer for 2 rows:
          line 3: no answer at db: 5000 -> 5000 -> rejected
          line 5: no answer at cache: 3000000000 -> rejected -> rejected
        narrowest format: none of those offered

      FAILED: qty

      """
    expect run_command("plan -", input: "qty\n200.4\n5000\n7\n3000000000\n")
      == CommandResult { exit_code: 1, stdout }
  })
}

// Thresholds

test "a threshold is an exact number, even if the dataset has such a column" with scenarios {
  fields = [field_of("2024", "float", comparisons: ["> 2023", ">= 16777217"])]
  plan = plan_of("db", fields, offered: ["float"])
  with_plan(plan, () => {
    stdout = """
      2024: float
        1 of 1 value preserved
        2024 > 2023 never changes its answer
        2024 >= 16777217 never changes its answer
        narrowest format: float (rehearsed as float)

      PASSED

      """
    input = "2023,2024\n16777217,16777216\n"
    expect run_command("plan -", input: input) == CommandResult { stdout }
  })
}

test "a threshold that's spelled like one of the plan's fields is refused" with scenarios {
  fields = [field_of("2023", "int32"), field_of("2024", "int32", comparisons: ["> 2023"])]
  with_plan(plan_of("db", fields), () => {
    expect run_command("plan -", input: "2023,2024\n5,6\n") == CommandResult {
      exit_code: 2,
      stderr: `rehearse: plan: 2024 is compared with "2023", which is both a number and a field: `
        + "rename that column, or spell the number another way\n",
    }
  })
}
