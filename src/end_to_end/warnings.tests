// Recommendations that reverse a comparison against another field's planned chain.
import server/scenarios { CommandResult, run_command }
import /src/helpers { field_of, plan_of }
import /src/main { with_plan }

test "a recommendation that breaks a comparison has a warning, on either side" with scenarios {
  fields = [
    field_of("paid", "double %.2f", comparisons: ["== due"]),
    field_of("due", "double %.2f"),
  ]
  plan = plan_of("db export", fields)
  with_plan(plan, () => {
    stdout = """
      paid: double -> %.2f
        3 of 3 values preserved
        paid == due never changes its answer
        narrowest format: decimal(4,2) exact (rehearsed as decimal(4,2) -> exact)
          but with due as planned, paid == due turns false at db on line 3
          with int8 exact, the chain damages line 3: 19.99 -> 20 -> 20
          with int16 exact, the chain damages line 3: 19.99 -> 20 -> 20

      due: double -> %.2f
        3 of 3 values preserved
        narrowest format: decimal(4,2) exact (rehearsed as decimal(4,2) -> exact)
          but with paid as planned, paid == due turns false at db on line 3
          with int8 exact, the chain damages line 3: 19.99 -> 20 -> 20
          with int16 exact, the chain damages line 3: 19.99 -> 20 -> 20

      PASSED

      """
    expect run_command("plan -", input: "paid,due\n5.00,5.00\n19.99,19.99\n0.10,0.10\n")
      == CommandResult { stdout }
  })
}

test "each of a left-out field's comparisons gets its own warning" with scenarios {
  fields = [
    field_of("balance", "float float %.2f", comparisons: ["<= limit", "> limit", ">= 0"]),
    field_of("limit", "text double %.2f"),
    field_of("fee", "double text exact", comparisons: ["< limit"]),
  ]
  plan = plan_of("source db export", fields, fixed: "source", offered: ["decimal"])
  with_plan(plan, () => {
    stdout = """
      limit: text -> double -> %.2f
        3 of 3 values preserved
        narrowest format: decimal(4,2) (rehearsed as text -> decimal(4,2) -> %.2f)
          but with balance as planned, balance <= limit turns false at db on line 4
          but with balance as planned, balance > limit turns true at db on line 4

      2 fields left out
      PASSED

      """
    input = "balance,limit,fee\n,0.1,0.1\n19.99,19.99,1\n0.1,0.1,\n"
    expect run_command("--only limit {each("", "-n 0 ")}plan -", input: input)
      == CommandResult { stdout }
  })
}

test "a warning names the plan's stage, though the offer adds one before it" with scenarios {
  fields = [field_of("a", "exact %.2f", comparisons: ["== b"]), field_of("b", "text float")]
  plan = plan_of("feed report", fields, offered: ["decimal"])
  with_plan(plan, () => {
    stdout = """
      a: exact -> %.2f
        1 of 1 value preserved
        a == b changes its answer for 1 row:
          line 2: turns false at report: 0.1 -> 0.1 -> 0.1, against 0.1 -> 0.1 -> 0.100000001490116119384765...
        narrowest format: decimal(1,1) (rehearsed as decimal(1,1) -> exact -> %.2f)
          but with b as planned, a == b turns false at report on line 2

      1 field left out
      PASSED

      """
    expect run_command("--only a plan -", input: "a,b\n0.1,0.1\n") == CommandResult { stdout }
  })
}

test "a comparison that's listed twice warns twice, whatever --examples is" with scenarios {
  fields = [
    field_of("paid", "double %.2f", comparisons: ["== due", "== due", ">= paid", "< cap"]),
    field_of("due", "float %.2f"),
    field_of("cap", "int8 exact"),
  ]
  plan = plan_of("db export", fields, offered: ["decimal"])
  with_plan(plan, () => {
    stdout = """
      paid: double -> %.2f
        2 of 2 values preserved
        paid == due changes its answer for 1 row:
          and 1 more
        paid == due changes its answer for 1 row:
          and 1 more
        paid >= paid never changes its answer
        paid < cap never changes its answer
        narrowest format: decimal(3,2) (rehearsed as decimal(3,2) -> %.2f)
          but with due as planned, paid == due turns false at db on line 3
          but with due as planned, paid == due turns false at db on line 3

      2 fields left out
      PASSED

      """
    input = "paid,due,cap\n2.50,2.50,\n0.10,0.10,\n"
    expect run_command("--only paid -n 0 plan -", input: input) == CommandResult { stdout }
  })
}
