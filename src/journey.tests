import ./helpers { rehearsal_of }

fn is_preserved(text: Str, chain: Str) -> Bool {
  rehearsal_of(text, chain).journeys[0].is_preserved()
}

fn blamed(text: Str, chain: Str) -> Int? {
  rehearsal = rehearsal_of(text, chain)
  rehearsal.journeys[0].damaging_stage(rehearsal.chain)
}

test "near isn't preserved, and another spelling is" {
  expect not is_preserved("0.1", each("double", "float", "double %.17g"))
  expect is_preserved("0.10", each("double %.15g", "float %.3e", "decimal(9,5)", "text"))
  expect is_preserved("0.5", "float")
}

test "overflow, underflow and rejection are damage" {
  expect blamed(each("1e39", "1e-46"), "text float") == 1
  expect blamed("300", "int16 int8 int16") == 1
}

// C guarantees these, as FLT_DIG and DBL_DIG.
test "a float keeps 6 digits, and a double 15" (digits: Int, exponent: i8) {
  expect is_preserved("{digits % 1_000_000}e{exponent % 30}", "float %.6g")
  expect is_preserved("{digits % 1_000_000_000_000_000}e{exponent}", "double %.15g")
}

test "the stage that loses a digit is blamed, and not an inexact one before it" {
  expect blamed("1234567.89", "double float %.2f") == 1
  expect blamed("1.005", "double %.2f float") == 1
  expect blamed("1e300", "double float") == 1
}

test "the first of two stages that lose digits is blamed" {
  expect blamed("16777217", "float %.3g") == 0
}

test "stray digits are blamed on the stage after the last exact one" {
  expect blamed("19.99", "double %.2f float %.9g") == 2
}

test "a lost digit that comes back by luck isn't damage" {
  expect blamed("16777216", "%.7g") == 0
  expect blamed("1073741824", "%.9g float") is none
}

test "of two stages that add stray digits, the one whose digits show is blamed" {
  expect blamed("714736.80", "double float %.2f") == 1
  expect blamed("0.1", "double float double") == 1
}

test "a stage that leaves a digit to a tie is blamed, and not the export that breaks it" {
  expect blamed("180340.63", "double float %.2f") == 1
}

test "a stage that only writes out an earlier one's error isn't blamed" {
  expect blamed("8221.77", each("float decimal(19,4)", "float %.4f")) == 0
  expect blamed("8192.022", "float %.4f int8") == 0
  expect blamed("8221.77", "float %.4f int8") == 2
  expect blamed("0.57", "double %.17g") == 0
}

test "a value that's pushed out of range is blamed on the stage that pushed it" {
  expect blamed("2147483600", "float int32") == 0
}

test "only the float is ever blamed for an amount in cents" (cents: i32) {
  expect blamed("{cents}e-2", "double float %.2f") is none | some(1)
}

test "the stage that's blamed did change the value" (digits: Int, exponent: i8, chain: Chain) {
  original = Numeral.parse("{digits}e{exponent}")
  journey = Journey.rehearse(Sample { line: 1, original }, chain)
  stage = journey.damaging_stage(chain) else return
  received = if stage == 0 { Value.verbatim(original) } else { journey.held[stage - 1] }
  expect received.number() is some(number) and not journey.held[stage].equals(number)
}

// Tries chains in which a later stage is given a float's error. If the stage that's blamed can hold
// the original, replacing it with a wider one would do no good.
fn blames_a_harmless_stage(text: Str) -> Bool {
  for earlier in ["float", "double float", "%.9g float"] {
    for later in ["%.4f", "%.9g", "decimal(19,4)", "decimal(10,0)", "int32", "uint32"] {
      for ending in ["", "%.2f", "int8"] {
        chain = "{earlier} {later} {ending}"
        stage = blamed(text, chain) else continue
        if is_preserved(text, chain.words().list()[stage]) { return true }
      }
    }
  }

  false
}

test "a stage that can hold the original is never blamed" (cents: u16) {
  // From 8192 up, a float's error can round to a tie in the third decimal place.
  expect not blames_a_harmless_stage("{819_200 + Int(cents)}e-2")
  expect not blames_a_harmless_stage("{800_000 + Int(cents)}e-2")
}

test "nor is one blamed near a tie or the end of a range" {
  step = each(0..10)
  text = each("{800_000 + step}e-2", "{21_474_830 + step}e2", "{99_999_990 + step}")
  expect not blames_a_harmless_stage(text)
}

test "an export with room for every digit is never blamed for a binary float" (start: i32) {
  chain = each("float %.10g", "float %.4f", "double %.17g", "double %.16e", "double %.14f")
  for step in 0..50 {
    expect blamed("{Int(start) % 1_000_000 + step}e-2", chain) is none | some(0)
  }
}
