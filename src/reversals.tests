import ./helpers { rehearsal_of }
import ./value { Numeral }

fn against_threshold(numbers: Str, formats: Str, operator: Operator, threshold: Str) -> Outcome {
  left = rehearsal_of(numbers, formats)
  Trial.of(left, operator, :threshold(:verbatim(Numeral.parse(threshold)))).outcome()
}

fn against_field(left: Rehearsal, operator: Operator, right: Rehearsal) -> Outcome {
  Trial.of(left, operator, :field(Track { rehearsal: right })).outcome()
}

const first_row = Row { line: 1, left: 0, right: none }

test "a threshold can be crossed either way" {
  expect against_threshold("99.999 99.99 100", "double %.2f", :at_least, "100").reversals
    == [Reversal { row: first_row, stage: 1, was: false, is_restored: false }]
  expect against_threshold("1e-50", "float", :above, "0").reversals
    == [Reversal { row: first_row, stage: 0, was: true, is_restored: false }]
}

test "a reversal that a later stage undoes is still found" {
  expect against_threshold("0.1", "float %.2f", :above, "0.1").reversals
    == [Reversal { row: first_row, stage: 0, was: false, is_restored: true }]
}

test "an infinity is beyond every threshold, and a rejected value has no answer" {
  expect against_threshold("1e39 -1e39", "float int8", :above, each("1e999", "-1e999")).reversals
    is [Reversal { stage: 0, is_restored: false, .. }]
  expect against_threshold("300", "int8", each(Operator.all), "200").reversals.is_empty()
}

test "two columns are compared by line, though either has empty cells" {
  balances = rehearsal_of("1.4 - 5.4 9 7.4", "int8")
  limits = rehearsal_of("- - 5.04 5 -", "decimal(3,1)")
  row = Row { line: 3, left: 1, right: 0 }
  expect against_field(balances, :above, limits).reversals
    == [Reversal { row, stage: 0, was: true, is_restored: false }]
}

test "an answer is lost where either side is first rejected, unless a cell is empty" {
  balances = rehearsal_of("300 1 300 - 300 1", "text text int8")
  limits = rehearsal_of("1 5000 5000 5000 - 1", "text decimal(3,0) text")
  lapses = [
    Lapse { row: Row { line: 1, left: 0, right: 0 }, stage: 2 },
    Lapse { row: Row { line: 2, left: 1, right: 1 }, stage: 1 },
    Lapse { row: Row { line: 3, left: 2, right: 2 }, stage: 1 },
  ]
  expect against_field(balances, each(Operator.all), limits) == Outcome { reversals: [], lapses }
}

test "the last of many rows is compared" {
  many = "1 ".repeat(1100)
  expect against_threshold("{many}5.4", "int8", :above, "5").reversals.map(each => each.row.left)
    == [1100]
  (balances, limits) = (rehearsal_of("{many}5.4", "int8"), rehearsal_of("{many}5", "int8"))
  expect against_field(balances, :above, limits).reversals.map(each => each.row)
    == [Row { line: 1101, left: 1100, right: 1100 }]
}

test "the first reversal is on the first line that has one at an open stage" {
  // The float changes 0.7 at the first stage, and the int8 changes both 0.7 and 0.5 at the last.
  left = rehearsal_of("1 0.7 0.5", "float %.1f int8")
  right = rehearsal_of("1 0.7 0.5", "text text text")
  trial = Trial {
    left: Track { rehearsal: left },
    operator: :equal,
    right: :field(Track { rehearsal: right }),
    stages: 3,
  }

  row = Row { line: 2, left: 1, right: 1 }
  expect trial.first_reversal(FixedStages {})
    == Reversal { row, stage: 0, was: true, is_restored: false }
  expect trial.first_reversal(FixedStages { positions: [0] })
    == Reversal { row, stage: 2, was: true, is_restored: false }
  expect trial.first_reversal(FixedStages { positions: [0, 2] }) is none
}

test "a track's stages are counted from its start" {
  (longer, shorter) = (rehearsal_of("0.7", "float %.1f float"), rehearsal_of("0.7", "text text"))
  (a, b) = (Track { rehearsal: longer, start: 1 }, Track { rehearsal: shorter })
  (left, right) = if each(true, false) { (a, b) } else { (b, a) }
  expect Trial { left, operator: :equal, right: :field(right), stages: 2 }.first_reversal(
    FixedStages {}
  )?.stage == 1
}
