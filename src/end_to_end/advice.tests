// The narrowest format, and why the offers before it are refused.
import server/scenarios { CommandResult, run_command }
import /src/helpers { field_of, plan_of }
import /src/main { with_plan }

// What's on offer

test "a plan with no offers gets the usual ones, and each refusal has its reason" with scenarios {
  plan = plan_of("db", [field_of("a", "double"), field_of("b", "double")])
  with_plan(plan, () => {
    stdout = """
      a: double
        2 of 2 values preserved
        narrowest format: int32 exact (rehearsed as int32 -> exact)
          with int8 exact, the chain damages line 2: 200 -> rejected -> rejected
          with int16 exact, the chain damages line 3: 40000 -> rejected -> rejected

      b: double
        no values to rehearse

      PASSED

      """
    expect run_command("plan -", input: "a,b\n200,\n40000,\n") == CommandResult { stdout }
  })
}

test "the default offers have a decimal for prices, and none for whole numbers" with scenarios {
  fields = [
    field_of("price", "float %.2f", comparisons: [">= 19.99"]),
    field_of("qty", "int32 exact"),
  ]
  plan = plan_of("db export", fields)
  with_plan(plan, () => {
    stdout = """
      price: float -> %.2f
        2 of 2 values preserved
        price >= 19.99 changes its answer for 1 row:
          line 2: turns false at db, but ends true: 19.99 -> 19.9899997711181640625 -> 19.99
        narrowest format: decimal(6,2) exact (rehearsed as decimal(6,2) -> exact)
          with int8 exact, the chain damages line 2: 19.99 -> 20 -> 20
          with int16 exact, the chain damages line 2: 19.99 -> 20 -> 20

      qty: int32 -> exact
        2 of 2 values preserved
        narrowest format: int32 exact (rehearsed as int32 -> exact)
          with int8 exact, the chain damages line 3: 99999 -> rejected -> rejected
          with int16 exact, the chain damages line 3: 99999 -> rejected -> rejected

      PASSED

      """
    input = "price,qty\n19.99,3\n1250.00,99999\n"
    expect run_command("plan -", input: input) == CommandResult { stdout }
  })
}

test "whole prices can get an integer type, and spaces around a cell don't count" with scenarios {
  fields = [
    field_of("id", "int32 %g", identifier: true),
    field_of("price", "decimal(9,2) exact", headroom: 2),
  ]
  plan = plan_of("db export", fields)
  with_plan(plan, () => {
    stdout = """
      id: int32 -> %.6g
        3 of 3 values preserved
        no identifiers collide
        narrowest format: int32 exact (rehearsed as int32 -> exact)
          with int8 exact, the chain damages line 4: 1000000 -> rejected -> rejected
          with int16 exact, the chain damages line 4: 1000000 -> rejected -> rejected

      price: decimal(9,2) -> exact
        2 of 2 values preserved
        narrowest format: int16 exact (rehearsed as int16 -> exact)
          with int8 exact, the type has no room for 2 more digits

      PASSED

      """
    input = "id , price\n\" 7\",20.00\n7,35.00\n1000000, \n"
    expect run_command("plan -", input: input) == CommandResult { stdout }
  })
}

test "plain decimal is sized for each field, up to 38 digits" with scenarios {
  fields = [
    field_of("a", "text exact"),
    field_of("b", "text exact"),
    field_of("zero", "text exact"),
    field_of("fits", "text exact"),
    field_of("long", "text exact"),
  ]
  plan = plan_of("db export", fields, fixed: "", offered: ["text", "decimal(50,2)", "decimal"])
  with_plan(plan, () => {
    stdout = """
      a: text -> exact
        3 of 3 values preserved
        narrowest format: decimal(5,1) (rehearsed as decimal(5,1) -> exact)

      b: text -> exact
        2 of 2 values preserved
        narrowest format: decimal(4,4) (rehearsed as decimal(4,4) -> exact)

      zero: text -> exact
        1 of 1 value preserved
        narrowest format: decimal(1,0) (rehearsed as decimal(1,0) -> exact)

      fits: text -> exact
        2 of 2 values preserved
        narrowest format: decimal(38,2) (rehearsed as decimal(38,2) -> exact)

      long: text -> exact
        2 of 2 values preserved
        narrowest format: decimal(50,2) (rehearsed as decimal(50,2) -> exact)
          with decimal(39,2), the type needs more than 38 digits

      PASSED

      """
    input = "a,b,zero,fits,long\n1.50e1,0.0250,0,1e35,1e36\n-007,1e-3,,0.25,0.25\n1e3,,,,\n"
    expect run_command("plan -", input: input) == CommandResult { stdout }
  })
}

test "the last row and the last offer both count toward the advice" with scenarios {
  fields = [field_of("a", "double")]
  plan = plan_of("db", fields, offered: [
    "text", "double", "int64", "int32", "float", "int8", "uint8", "int16",
  ])
  with_plan(plan, () => {
    stdout = """
      a: double
        1,101 of 1,101 values preserved
        narrowest format: int16 (rehearsed as int16)
          with int8, the chain damages line 1102: 256 -> rejected
          with uint8, the chain damages line 1102: 256 -> rejected

      PASSED

      """
    expect run_command("plan -", input: "a\n{"1\n".repeat(1100)}256\n") == CommandResult { stdout }
  })
}

// Offers that change a comparison's answer

test "an offer is refused if a comparison changes, even if it changes back" with scenarios {
  fields = [field_of("price", "float %.6g", comparisons: [">= 19.99"])]
  plan = plan_of("db export", fields, offered: ["float %.6g", "decimal(9,2)"])
  with_plan(plan, () => {
    stdout = """
      price: float -> %.6g
        2 of 2 values preserved
        price >= 19.99 changes its answer for 1 row:
          line 2: turns false at db, but ends true: 19.99 -> 19.9899997711181640625 -> 19.99
        narrowest format: decimal(9,2) (rehearsed as decimal(9,2) -> %.6g)
          with float %.6g, the chain changes price >= 19.99 on line 2: 19.99 -> 19.9899997711181640625 -> 19.99

      PASSED

      """
    expect run_command("plan -", input: "price\n19.99\n5.25\n") == CommandResult { stdout }
  })
}

test "a refusal names the first comparison that changes, and its first line" with scenarios {
  fields = [
    field_of("price", "decimal(9,2) %.2f", comparisons: [">= 20"]),
    field_of("rate", "decimal(9,2) %.2f", comparisons: ["> 0", "== 0.1", ">= 0.7"]),
  ]
  plan = plan_of("db export", fields, offered: ["float %.6g", "double %.15g"])
  with_plan(plan, () => {
    stdout = """
      price: decimal(9,2) -> %.2f
        3 of 3 values preserved
        price >= 20 never changes its answer
        narrowest format: float %.6g (rehearsed as float -> %.6g)

      rate: decimal(9,2) -> %.2f
        3 of 3 values preserved
        rate > 0 never changes its answer
        rate == 0.1 never changes its answer
        rate >= 0.7 never changes its answer
        narrowest format: none of those offered
          with float %.6g, the chain changes rate == 0.1 on line 3: 0.1 -> 0.100000001490116119384765... -> 0.1
          with double %.15g, the chain changes rate == 0.1 on line 3: 0.1 -> 0.100000000000000005551115... -> 0.1

      PASSED

      """
    expect run_command("plan -", input: "price,rate\n19.99,0.7\n20.00,0.1\n20.01,0.1\n")
      == CommandResult { stdout }
  })
}

test "an offer is refused for another field's comparison with it" with scenarios {
  fields = [
    field_of("balance", "decimal(9,2) %.2f", comparisons: ["<= limit"]),
    field_of("limit", "decimal(9,2) %.2f"),
  ]
  plan = plan_of("db export", fields, offered: ["float", "decimal(9,2)"])
  with_plan(plan, () => {
    stdout = """
      balance: decimal(9,2) -> %.2f
        2 of 2 values preserved
        balance <= limit never changes its answer
        narrowest format: float (rehearsed as float -> %.2f)

      limit: decimal(9,2) -> %.2f
        2 of 2 values preserved
        narrowest format: decimal(9,2) (rehearsed as decimal(9,2) -> %.2f)
          with float, the chain changes balance <= limit on line 3: 0.70 -> 0.699999988079071044921875 -> 0.7

      PASSED

      """
    expect run_command("plan -", input: "balance,limit\n,0.70\n0.70,0.70\n0.10,\n")
      == CommandResult { stdout }
  })
}
