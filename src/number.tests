fn thousandths(count: Int) -> Number { Number.parse("{count}e-3") }

test "every spelling of a value is the same number" {
  expect Number.parse(each("1.50", "+01.5", "15e-1", ".15E+1", "1500.e-3")) == Number.parse("1.5")
  expect Number.parse(each("-0", "0.000", "0e99")) == Number.parse("0")
}

test "a difference in any digit, the sign or the scale makes another number" {
  expect Number.parse(each("1.5{"0".repeat(2000)}1", "-1.5", "15", "0.15")) != Number.parse("1.5")
}

test "only decimal text is read" {
  text = each(
    "",
    ".",
    "-",
    "+-1",
    "1e",
    "e1",
    "1e1.5",
    "1e2E3",
    "1.2.3",
    "1,5",
    "0x10",
    "inf",
    "nan",
    " 1",
  )
  expect Number.parse(text) fails :not_decimal
}

test "an exponent may have 18 digits" {
  expect "{Number.parse("1e999999999999999999").rounded(2)}" == "1e999999999999999999"
  expect "{Number.parse("1e-999999999999999999").rounded(2)}" == "0"
  expect Number.parse("1e{each("", "-")}1{"0".repeat(each(18, 30))}") fails :huge_exponent
}

test "a number reads back from its text" (mantissa: Int, exponent: i8) {
  number = Number.parse("{mantissa}e{exponent}")
  expect Number.parse("{number}") == number
}

test "numbers are ordered as integers are" (left: i32, right: i32) {
  expect thousandths(left).is_below(thousandths(right)) == (left < right)
}

test "rounding agrees with integer arithmetic" {
  for count in -1100..=1100 {
    for dropped in 0..=5 {
      unit = Int(10).pow(dropped)
      nearest = (count.abs() + unit / 2) / unit * unit * count.sign()
      expect thousandths(count).rounded(3 - dropped) == thousandths(nearest)
    }
  }
}

test "a tie is exactly half a unit away, on either side" {
  for count in -120..=120 {
    for hundredths in -12..=12 {
      expect thousandths(count).ties_with(thousandths(hundredths * 10), 2)
        == ((count - hundredths * 10).abs() == 5)
    }
  }
}

test "an abbreviation shows that digits were left out" {
  expect Number.parse("-0.0012345").abbreviated(3) == "-0.00123..."
  expect Number.parse("12.345").abbreviated(3) == "12.3..."
  expect Number.parse("12345").abbreviated(3) == "1.23...e4"
  expect Number.parse("12300").abbreviated(3) == "12300"
}

test written_places {
  "20.00"    => 2
  "1.50e1"   => 1
  "1e3"      => 0
  "1.5E+3"   => 0
  "-.5"      => 1
  "5."       => 0
  "1200E-2"  => 2
  "+0.0e-03" => 4
}
