// Whether planned stages and offers have room for a field's headroom.
import server/scenarios { CommandResult, run_command }
import /src/helpers { field_of, plan_of }
import /src/main { with_plan }

test "a headroom of 0 is refused by name" with scenarios {
  fields = [field_of("price", "double %.2f", headroom: 0)]
  plan = plan_of("db export", fields, offered: ["text exact"])
  with_plan(plan, () => {
    expect run_command("plan -", input: "price\n19.99\n") == CommandResult {
      exit_code: 2,
      stderr: "rehearse: plan: \"fields[0].headroom\": must be 1 to 18\n",
    }
  })
}

test "each kind of storage type is judged for room" with scenarios {
  fields = [
    field_of("low", "int8 uint8 exact", headroom: 1),
    field_of("high", "int8 uint8 exact", headroom: 1),
    field_of("six", "decimal(5,2) float %.2f", headroom: 2),
    field_of("seven", "double float %.2f", headroom: 3),
    field_of("none", "int8 int8 exact", headroom: 18),
  ]
  plan = plan_of("db cache export", fields, offered: ["int8", "int16", "float", "double"])
  with_plan(plan, () => {
    stdout = """
      low: int8 -> uint8 -> exact
        1 of 2 values preserved
        1 value first damaged at cache (uint8):
          line 2: -12 -> -12 -> rejected -> rejected
        no room for 1 more digit at cache (uint8)
        narrowest format: int8 (rehearsed as int8 -> int8 -> exact)

      high: int8 -> uint8 -> exact
        2 of 2 values preserved
        no room for 1 more digit at db (int8)
        narrowest format: int16 (rehearsed as int16 -> int16 -> exact)
          with int8, the type has no room for 1 more digit

      six: decimal(5,2) -> float -> %.2f
        2 of 2 values preserved
        no room for 2 more digits at db (decimal(5,2))
        narrowest format: float (rehearsed as float -> float -> %.2f)
          with int8, the chain damages line 2: 19.99 -> 20 -> 20 -> 20
          with int16, the chain damages line 2: 19.99 -> 20 -> 20 -> 20

      seven: double -> float -> %.2f
        2 of 2 values preserved
        no room for 3 more digits at cache (float)
        narrowest format: double (rehearsed as double -> double -> %.2f)
          with int8, the chain damages line 2: 19.99 -> 20 -> 20 -> 20
          with int16, the chain damages line 2: 19.99 -> 20 -> 20 -> 20
          with float, the type has no room for 3 more digits

      none: int8 -> int8 -> exact
        no values to rehearse

      FAILED: low

      """
    input = "low,high,six,seven,none\n-12,13,19.99,19.99,\n12,0,0.5,0.5,\n"
    expect run_command("plan -", input: input) == CommandResult { exit_code: 1, stdout }
  })
}

test "a fixed stage is judged for room too, and a sized decimal includes it" with scenarios {
  fields = [
    field_of("id", "int32 exact int32", identifier: true, headroom: 1),
    field_of("price", "double %.2f float", comparisons: [">= 19.99"], headroom: 2),
  ]
  plan = plan_of("legacy extract db", fields, fixed: "legacy extract")
  with_plan(plan, () => {
    stdout = """
      id: int32 -> exact -> int32
        2 of 2 values preserved
        no identifiers collide
        no room for 1 more digit at legacy (int32)
        no room for 1 more digit at db (int32)
        narrowest format: int64 (rehearsed as int32 -> exact -> int64)
          with int8, the chain damages line 2: 2147483000 -> 2147483000 -> 2147483000 -> rejected
          with int16, the chain damages line 2: 2147483000 -> 2147483000 -> 2147483000 -> rejected
          with int32, the type has no room for 1 more digit
          with float, the chain damages line 2: 2147483000 -> 2147483000 -> 2147483000 -> 2147483008

      price: double -> %.2f -> float
        1 of 2 values preserved
        1 value first damaged at db (float):
          line 2: 19.99 -> 19.9899999999999984368059... -> 19.99 -> 19.9899997711181640625
        price >= 19.99 changes its answer for 1 row:
          line 2: turns false at legacy: 19.99 -> 19.9899999999999984368059... -> 19.99 -> 19.9899997711181640625
        no room for 2 more digits at db (float)
        narrowest format: decimal(7,2) (rehearsed as double -> %.2f -> decimal(7,2))
          with int8, the chain damages line 2: 19.99 -> 19.9899999999999984368059... -> 19.99 -> 20
          with int16, the chain damages line 2: 19.99 -> 19.9899999999999984368059... -> 19.99 -> 20

      FAILED: price

      """
    input = "id,price\n2147483000,19.99\n2147483001,250.50\n"
    expect run_command("plan -", input: input) == CommandResult { exit_code: 1, stdout }
  })
}

test "every stage without room is listed in order, and the run still passes" with scenarios {
  fields = [field_of("n", "uint8 int8 %.0f int8", headroom: 2)]
  plan = plan_of("a b c d", fields, fixed: "b", offered: [])
  with_plan(plan, () => {
    stdout = """
      n: uint8 -> int8 -> %.0f -> int8
        1 of 1 value preserved
        no room for 2 more digits at a (uint8)
        no room for 2 more digits at b (int8)
        no room for 2 more digits at d (int8)
        narrowest format: none of those offered

      PASSED

      """
    expect run_command("plan -", input: "n\n3\n") == CommandResult { stdout }
  })
}

test "an export is judged for room, which refuses no offer" with scenarios {
  fields = [
    field_of("id", "int32 int64 %g", identifier: true, headroom: 4),
    field_of("price", "%.5e %.2f %.5g", headroom: 2),
    field_of("ref", "int64 %.0f exact", headroom: 1),
  ]
  plan = plan_of("source db export", fields, fixed: "source", offered: ["int64"])
  with_plan(plan, () => {
    stdout = """
      id: int32 -> int64 -> %.6g
        1 of 1 value preserved
        no identifiers collide
        no room for 4 more digits at source (int32)
        no room for 4 more digits at export (%.6g)
        narrowest format: int64 (rehearsed as int32 -> int64 -> %.6g)

      price: %.5e -> %.2f -> %.5g
        1 of 1 value preserved
        no room for 2 more digits at export (%.5g)
        narrowest format: no storage type can change

      ref: int64 -> %.0f -> exact
        1 of 1 value preserved
        no room for 1 more digit at db (%.0f)
        narrowest format: no storage type can change

      PASSED

      """
    expect run_command("plan -", input: "id,price,ref\n654321,19.99,123456789012345\n")
      == CommandResult { stdout }
  })
}
