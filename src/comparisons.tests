test "each symbol means what it does for integers" {
  for left in -2..=0 {
    answers = [
      ("<", left < -1),
      ("<=", left <= -1),
      ("==", left == -1),
      ("!=", left != -1),
      (">=", left >= -1),
      (">", left > -1),
    ]
    for (symbol, expected) in answers {
      comparison = Comparison.read("{symbol}-1.0") else panic("it's a comparison")
      :threshold(right) = comparison.operand else panic("it has a threshold")
      expect comparison.operator.answer(:verbatim(Numeral.parse("{left}")), :verbatim(right))
        == expected
    }
  }
}

test "what isn't a number names a column" {
  expect Comparison.read(" <= credit limit ")
    == Comparison { operator: :at_most, operand: :column("credit limit") }
  expect Comparison.read(each("", "5", "= 5", ">=", "=> 5")) is none
}
