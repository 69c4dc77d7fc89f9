// Returns what's left of a number after each of the formats in turn.
fn after(text: Str, chain: Str) -> Text {
  var value = Value.verbatim(Numeral.parse(text))
  for name in chain.words() {
    value = value.converted(Format.read(name) else panic("it's a format"))
  }

  "{value}"
}

test "text keeps a spelling, and a number type doesn't" {
  expect after("007", "text exact") == "007"
  expect after("007", each("int8", "float", "double", "decimal(3,0)", "%.0f", "int8 text")) == "7"
}

test "a binary float's error stays until an export rounds it away" {
  expect after("19.99", "float double") == "19.9899997711181640625"
  expect after("19.99", "float %.2f") == "19.99"
  expect after("19.99", "float %.9g") == "19.9899998"
  expect after("19.99", "float %.99999999999f") == "19.9899997711181640625"
}

test "a printf export goes through a double" {
  expect after("9007199254740993", "int64 %.0f") == "9007199254740992"
  expect after("9007199254740993", "int64 exact") == "9007199254740993"
}

test "an integer type holds just its range" {
  integer = each(Integer.all)
  var count = i128(1)
  for _ in 0..integer.bytes { count *= 256 }
  lowest = if integer.name.starts_with("u") { i128(0) } else { -count / 2 }
  highest = lowest + count - 1
  for inside in [lowest, highest] { expect after("{inside}.4", integer.name) == "{inside}" }
  for outside in [lowest - 1, highest + 1] { expect after("{outside}", integer.name) == "rejected" }
}

test "an exact type rounds before it checks its range" {
  expect after("127.5", "int8") == "rejected"
  expect after("-0.4", "uint8") == "0"
  expect after("-1.005", "decimal(4,2)") == "-1.01"
  expect after("99.994", "decimal(4,2)") == "99.99"
  expect after("99.995", "decimal(4,2)") == "rejected"
  expect after("0", "decimal(2,2)") == "0"
}

test "nothing brings back an infinity or a rejected value" {
  expect after("-1e39", "float %.2f double text") == "-inf"
  expect after("1e39", each("float int64", "float decimal(99,0)")) == "rejected"
  expect after("300", "int8 double %g text") == "rejected"
}
