// Identifiers that collide, or lose their leading zeros or a fragile spelling.
import server/scenarios { CommandResult, run_command }
import /src/helpers { field_of, plan_of }
import /src/main { with_plan }

// Collisions

test "every collision is listed, and fails even if the values are preserved" with scenarios {
  fields = [field_of("id", "int32 exact", identifier: true)]
  plan = plan_of("db export", fields, offered: ["text exact"])
  with_plan(plan, () => {
    stdout = """
      id: int32 -> exact
        6 of 6 values preserved
        2 identifiers become 7 at db (int32):
          line 2: 007 (in 2 rows)
          line 4: 7
        2 identifiers become 1000 at db (int32):
          line 6: 1e3
          line 7: 1000
        leading zeros lost at db (int32) in 2 rows:
          and 2 more
        spelling lost at db (int32) in 1 row:
          and 1 more
        narrowest format: text exact (rehearsed as text -> exact)

      FAILED: id

      """
    expect run_command("plan - -n 0", input: "id\n007\n8\n7\n007\n1e3\n1000\n")
      == CommandResult { exit_code: 1, stdout }
    expect run_command("plan -", input: "id\n1e3\n1000\n").exit_code == 1
  })
}

test "a group is listed again where it grows, and infinities collide" with scenarios {
  fields = [field_of("id", "float %.3g", identifier: true, comparisons: ["> 1e50"])]
  plan = plan_of("db export", fields, offered: ["int32 exact", "text exact"])
  with_plan(plan, () => {
    stdout = """
      id: float -> %.3g
        0 of 5 values preserved
        3 values first damaged at db (float):
          line 3: 16777217 -> 16777216 -> 16800000
          line 5: 1e39 -> inf -> inf
          line 6: 2e39 -> inf -> inf
        2 values first damaged at export (%.3g):
          line 2: 16777216 -> 16777216 -> 16800000
          line 4: 16777218 -> 16777218 -> 16800000
        2 identifiers become 16777216 at db (float):
          line 2: 16777216
          line 3: 16777217
        2 identifiers become inf at db (float):
          line 5: 1e39
          line 6: 2e39
        3 identifiers become 16800000 at export (%.3g):
          line 2: 16777216
          line 3: 16777217
          line 4: 16777218
        id > 1e50 changes its answer for 2 rows:
          line 5: turns true at db: 1e39 -> inf -> inf
          line 6: turns true at db: 2e39 -> inf -> inf
        narrowest format: text exact (rehearsed as text -> exact)
          with int32 exact, the chain damages line 5: 1e39 -> rejected -> rejected

      FAILED: id

      """
    input = "id\n16777216\n16777217\n16777218\n1e39\n2e39\n"
    expect run_command("plan -", input: input) == CommandResult { exit_code: 1, stdout }
  })
}

// Lost spellings

test "an identifier that loses its leading zero fails" with scenarios {
  fields = [field_of("zip", "text int32 exact", identifier: true)]
  plan = plan_of("extract db export", fields, offered: ["int8", "int16", "text"])
  with_plan(plan, () => {
    stdout = """
      zip: text -> int32 -> exact
        2 of 2 values preserved
        no identifiers collide
        leading zeros lost at db (int32) in 1 row:
          line 3: 02134 -> 02134 -> 2134 -> 2134
        narrowest format: text (rehearsed as text -> text -> exact)
          with int8, the chain damages line 2: 10001 -> rejected -> rejected -> rejected
          with int16, the chain drops leading zeros on line 3: 02134 -> 2134 -> 2134 -> 2134

      FAILED: zip

      """
    expect run_command("plan -", input: "zip\n10001\n02134\n")
      == CommandResult { exit_code: 1, stdout }
  })
}

test "lost zeros follow the collisions, and only count for preserved values" with scenarios {
  fields = [field_of("id", "int8 exact", identifier: true, comparisons: ["> 0"])]
  plan = plan_of("db export", fields, offered: ["int16", "text"])
  with_plan(plan, () => {
    stdout = """
      id: int8 -> exact
        4 of 5 values preserved
        1 value first damaged at db (int8):
          line 4: 0999 -> rejected -> rejected
        2 identifiers become 7 at db (int8):
          line 2: 007 (in 2 rows)
          line 3: 7
        leading zeros lost at db (int8) in 3 rows:
          line 2: 007 -> 7 -> 7
          line 5: -01 -> -1 -> -1
          and 1 more
        id > 0 loses its answer for 1 row:
          line 4: no answer at db: 0999 -> rejected -> rejected
        narrowest format: text (rehearsed as text -> exact)
          with int16, the chain makes identifiers collide

      FAILED: id

      """
    expect run_command("--examples 2 plan -", input: "id\n007\n7\n0999\n-01\n007\n")
      == CommandResult { exit_code: 1, stdout }
  })
}

test "zeros that are kept, aren't leading or aren't an identifier's pass" with scenarios {
  fields = [
    field_of("zip", "text exact", identifier: true),
    field_of("id", "int16 exact", identifier: true),
    field_of("count", "int16 exact"),
    field_of("fee", "double %.2f"),
  ]
  plan = plan_of("db export", fields, offered: ["int16", "text"])
  with_plan(plan, () => {
    stdout = """
      zip: text -> exact
        2 of 2 values preserved
        no identifiers collide
        narrowest format: text (rehearsed as text -> exact)
          with int16, the chain drops leading zeros on line 2: 02134 -> 2134 -> 2134

      id: int16 -> exact
        2 of 2 values preserved
        no identifiers collide
        narrowest format: int16 (rehearsed as int16 -> exact)

      count: int16 -> exact
        2 of 2 values preserved
        narrowest format: int16 (rehearsed as int16 -> exact)

      fee: double -> %.2f
        no values to rehearse

      PASSED

      """
    expect run_command("plan -", input: "zip,id,count,fee\n02134,0,007,\n10001,10,012,\n")
      == CommandResult { stdout }
  })
}

test "an identifier that loses its plus sign fails" with scenarios {
  fields = [field_of("phone", "int64 exact", identifier: true)]
  plan = plan_of("db export", fields, offered: ["int64", "text"])
  with_plan(plan, () => {
    stdout = """
      phone: int64 -> exact
        2 of 2 values preserved
        no identifiers collide
        spelling lost at db (int64) in 1 row:
          line 3: +442071838750 -> 442071838750 -> 442071838750
        narrowest format: text (rehearsed as text -> exact)
          with int64, the chain respells line 3: +442071838750 -> 442071838750 -> 442071838750

      FAILED: phone

      """
    expect run_command("plan -", input: "phone\n14155552671\n+442071838750\n")
      == CommandResult { exit_code: 1, stdout }
  })
}

test "lost spellings follow lost zeros, and only count for other preserved values" with scenarios {
  fields = [
    field_of("code", "text decimal(9,2)", identifier: true),
    field_of("size", "text decimal(9,2)"),
  ]
  plan = plan_of("feed db", fields, offered: ["decimal", "text"])
  with_plan(plan, () => {
    stdout = """
      code: text -> decimal(9,2)
        8 of 9 values preserved
        1 value first damaged at db (decimal(9,2)):
          line 10: 1.2340 -> 1.2340 -> 1.23
        no identifiers collide
        leading zeros lost at db (decimal(9,2)) in 1 row:
          line 4: +007 -> +007 -> 7
        spelling lost at db (decimal(9,2)) in 5 rows:
          line 2: 12E3 -> 12E3 -> 12000
          line 3: 1.10 -> 1.10 -> 1.1
          line 5: .5 -> .5 -> 0.5
          line 6: 6. -> 6. -> 6
          and 1 more
        narrowest format: text (rehearsed as text -> text)
          with decimal(9,4), the chain drops leading zeros on line 4: +007 -> 7 -> 7

      size: text -> decimal(9,2)
        9 of 9 values preserved
        narrowest format: decimal(6,2) (rehearsed as decimal(6,2) -> decimal(6,2))

      FAILED: code

      """
    input =
      "code,size\n12E3,1.50\n1.10,+2\n+007,1e3\n.5,.5\n6.,6.\n-0,-0\n-2.5,1\n0.25,1\n1.2340,1\n"
    expect run_command("-n 4 plan -", input: input) == CommandResult { exit_code: 1, stdout }
  })
}
