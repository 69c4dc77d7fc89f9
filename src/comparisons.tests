import ./helpers { rehearsal_of }

fn flips(numbers: Str, formats: Str, operator: Operator, threshold: Str) -> List<Flip> {
  operator.against_threshold(rehearsal_of(numbers, formats), Numeral.parse(threshold)).crossings
    .map(crossing => crossing.flip)
}

test "each symbol means what it does for integers" {
  for left in -2..=0 {
    answers = [
      ("<", left < -1),
      ("<=", left <= -1),
      ("==", left == -1),
      ("!=", left != -1),
      (">=", left >= -1),
      (">", left > -1),
    ]
    for (symbol, expected) in answers {
      comparison = Comparison.read("{symbol}-1.0") else panic("it's a comparison")
      :threshold(right) = comparison.operand else panic("it has a threshold")
      expect comparison.operator.answer(:verbatim(Numeral.parse("{left}")), :verbatim(right))
        == expected
    }
  }
}

test "what isn't a number names a column" {
  expect Comparison.read(" <= credit limit ")
    == Comparison { operator: :at_most, operand: :column("credit limit") }
  expect Comparison.read(each("", "5", "= 5", ">=", "=> 5")) is none
}

test "a threshold can be crossed either way" {
  expect flips("99.999 99.99 100", "double %.2f", :at_least, "100")
    == [Flip { was: false, stage: 1, is_restored: false }]
  expect flips("1e-50", "float", :above, "0") == [Flip { was: true, stage: 0, is_restored: false }]
}

test "a crossing that a later stage undoes is still found" {
  expect flips("0.1", "float %.2f", :above, "0.1")
    == [Flip { was: false, stage: 0, is_restored: true }]
}

test "an infinity is beyond every threshold, and a rejected value has no answer" {
  expect flips("1e39 -1e39", "float int8", :above, each("1e999", "-1e999"))
    is [Flip { stage: 0, is_restored: false, .. }]
  expect flips("300", "int8", each(Operator.all), "200").is_empty()
}

test "two columns are compared by line, though either has empty cells" {
  balances = rehearsal_of("1.4 - 5.4 9 7.4", "int8")
  limits = rehearsal_of("- - 5.04 5 -", "decimal(3,1)")
  expect Operator.above.against_column(balances, limits).crossings
    == [Crossing { flip: Flip { was: true, stage: 0, is_restored: false }, row: 1, other_row: 0 }]
}

test "an answer is lost where either side is first rejected, unless a cell is empty" {
  balances = rehearsal_of("300 1 300 - 300 1", "text text int8")
  limits = rehearsal_of("1 5000 5000 5000 - 1", "text decimal(3,0) text")
  lapses = [
    Lapse { stage: 2, row: 0, other_row: 0 },
    Lapse { stage: 1, row: 1, other_row: 1 },
    Lapse { stage: 1, row: 2, other_row: 2 },
  ]
  expect each(Operator.all).against_column(balances, limits) == Outcome { crossings: [], lapses }
}

test "the last of many rows is compared" {
  many = "1 ".repeat(1100)
  balances = rehearsal_of("{many}5.4", "int8")
  expect Operator.above.against_threshold(balances, Numeral.parse("5")).crossings
      .map(each => each.row)
    == [1100]
  expect Operator.above.against_column(balances, rehearsal_of("{many}5", "int8")).crossings
    is [Crossing { row: 1100, other_row: some(1100), .. }]
}
