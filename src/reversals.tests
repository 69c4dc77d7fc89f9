import ./helpers { rehearsal_of }

test "the first reversal is on the first line that has one at an open stage" {
  // The float changes 0.7 at the first stage, and the int8 changes both 0.7 and 0.5 at the last.
  left = rehearsal_of("1 0.7 0.5", "float %.1f int8")
  right = rehearsal_of("1 0.7 0.5", "text text text")
  trial = Trial {
    left: Track { rehearsal: left },
    operator: :equal,
    right: :field(Track { rehearsal: right }),
    stages: 3,
  }

  expect trial.first_reversal([]) == Reversal { line: 2, stage: 0, was: true, is_restored: false }
  expect trial.first_reversal([0]) == Reversal { line: 2, stage: 2, was: true, is_restored: false }
  expect trial.first_reversal([0, 2]) is none
}

test "a track's stages are counted from its start" {
  (longer, shorter) = (rehearsal_of("0.7", "float %.1f float"), rehearsal_of("0.7", "text text"))
  (a, b) = (Track { rehearsal: longer, start: 1 }, Track { rehearsal: shorter })
  (left, right) = if each(true, false) { (a, b) } else { (b, a) }
  expect Trial { left, operator: :equal, right: :field(right), stages: 2 }.first_reversal([])?.stage
    == 1
}
