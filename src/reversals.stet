// Tries a comparison on every row, at every stage.
//
// A row is a line of the dataset on which both sides have a value. At each stage it gives the same
// answer as its originals, or the opposite one, which is a reversal, or none, which is a lapse.
import ./comparisons { Operator }
import ./journey { Journey }
import ./number { Number }
import ./rehearsal { Rehearsal }
import ./stages { FixedStages }
import ./value { Value }

// A comparison, the values on its two sides, and how many stages it's tried at.
pub data Trial { left: Track, operator: Operator, right: Side, stages: Size }

// A field's values. `start` is the position in their chain of the first stage that's tried.
pub data Track { rehearsal: read Rehearsal, start: Size = 0 }

// A threshold is the same on every line, and at every stage.
pub type Side = threshold(Value) | field(Track)

// A row whose answer `was` one thing for its originals, and first becomes the opposite at `stage`.
// It's restored if the last stage gives the original answer again.
pub data Reversal { line: Size, stage: Int, was: Bool, is_restored: Bool }

// A row that's never reversed, but has no answer from `stage` on, because a side is rejected.
pub data Lapse { line: Size, stage: Int }

// The rows that don't give their original answer at every stage.
pub data Outcome { reversals: List<Reversal>, lapses: List<Lapse> }

pub fn Outcome.is_empty(self) -> Bool { @reversals.is_empty() and @lapses.is_empty() }

// Tries every stage of the left side's chain.
pub fn Trial.of(left: Rehearsal, operator: Operator, take right: Side) -> Trial {
  Trial { left: Track { rehearsal: left }, operator, right, stages: left.chain.size }
}

// Fixed stages count like any other here.
pub fn Trial.outcome(self) -> Outcome {
  spec journeys = @left.rehearsal.journeys

  // There's only nothing to report if every row gives its original answer at every stage.
  claim if result.is_empty() {
    every journey in journeys {
      every stage in 0..@stages { @keeps_answer_at(journey, stage) }
    }
  }

  // Every row that's reversed is listed, at the first stage that reverses it, and no other is.
  claim every journey in journeys {
    every stage in 0..@stages {
      if @is_reversed_at(journey, stage) {
        result.reversals.any(each => each.line == journey.sample.line and each.stage <= stage)
      }
    }
  }

  claim every reversal in result.reversals { journeys.any(each => @reverses_as(each, reversal)) }

  // Every other row with a rejected side is listed as a lapse, at the first stage that rejects one.
  claim every journey in journeys {
    if @is_rejected_at(journey, @stages - 1) { result.has_row(journey.sample.line) }
  }

  claim every lapse in result.lapses { journeys.any(each => @lapses_as(each, lapse)) }
  claim result.has_each_row_once()

  none_fixed = FixedStages {}
  var reversals = List<Reversal>(), lapses = List<Lapse>()
  for done, journey in @left.rehearsal.journeys {
    invariant every later in done..journeys.size {
      reversals.all(each => each.line < journeys[later].sample.line)
        and lapses.all(each => each.line < journeys[later].sample.line)
    }

    match @follow(journey, none_fixed) {
      some(:reversal(reversal)) => reversals.push(reversal)
      some(:lapse(lapse)) => lapses.push(lapse)
      none => {}
    }
  }

  Outcome { reversals, lapses }
}

// The first row that's reversed at an open stage, and the first such stage.
pub fn Trial.first_reversal(self, fixed: FixedStages) -> Reversal? {
  claim (result is not none) == @is_reversed(fixed)
  claim if result is some(found) {
    @left.rehearsal.journeys.any(each => @reverses_as(each, found)) and not fixed.has(found.stage)
  }

  claim if result is some(found) {
    every journey in @left.rehearsal.journeys {
      every stage in 0..@stages {
        if @is_reversed_at(journey, stage) and not fixed.has(stage) {
          found.line < journey.sample.line
            or (found.line == journey.sample.line and found.stage <= stage)
        }
      }
    }
  }

  proof @left.rehearsal.lines_rise()
  for journey in @left.rehearsal.journeys {
    if @follow(journey, fixed) is some(:reversal(reversal)) { return reversal }
  }

  none
}

type Event = reversal(Reversal) | lapse(Lapse)

// Follows the row of one of the left side's values, until it's reversed at an open stage or lapses.
fn Trial.follow(self, journey: Journey, fixed: FixedStages) -> Event? {
  claim every stage in 0..@stages {
    if @is_reversed_at(journey, stage) and not fixed.has(stage) {
      result is some(:reversal(found)) and found.stage <= stage
    }
  }

  claim if result is some(:reversal(found)) {
    @reverses_as(journey, found) and not fixed.has(found.stage)
  }

  claim if result is some(:lapse(found)) { @lapses_as(journey, found) }
  claim if result is none {
    every stage in 0..@stages { not @is_rejected_at(journey, stage) }
  }

  left = Term.value(journey, @left.start)
  right = try @right.on_line(journey.sample.line)
  was = @operator.compare(left.original(), right.original())
  for stage in 0..@stages {
    now = @operator.answer(left.at(stage), right.at(stage))
      else return :lapse(Lapse { line: journey.sample.line, stage })
    if now != was and not fixed.has(stage) {
      is_restored = @operator.answer(left.at(@stages - 1), right.at(@stages - 1)) == was
      return :reversal(Reversal { line: journey.sample.line, stage, was, is_restored })
    }
  }

  none
}

// One side of one row.
type Term = threshold(read Value) | value(journey: read Journey, start: Size)

fn Side.on_line(self, line: Size) -> Term? {
  match self {
    :threshold(value) => :threshold(value)
    :field(track) => :value(try track.rehearsal.on_line(line), track.start)
  }
}

fn Term.original(self) -> read Number {
  match self {
    :threshold(value) => value.number() else panic("a threshold is a number")
    :value(journey, _) => journey.sample.original.number
  }
}

fn Term.at(self, stage: Int) -> read Value {
  match self {
    :threshold(value) => value
    :value(journey, start) => journey.held[start + stage]
  }
}

// The rest of this file is the claims' own account of a trial, which the code above doesn't use.

// One side of a row as it was supplied, and as one stage holds it.
pub spec data Reading { original: Value, held: Value }

pub spec fn reading_at(journey: Journey, position: Int) -> Reading? {
  Reading { original: :verbatim(journey.sample.original), held: try journey.held.get(position) }
}

// Whether the stage gives the opposite of the originals' answer.
pub spec fn is_reversal(left: Reading, operator: Operator, right: Reading) -> Bool {
  operator.answer(left.held, right.held) is some(now)
    and now != operator.answer(left.original, right.original)
}

// Both sides of this journey's row, if it has one.
spec fn Trial.readings(self, journey: Journey, stage: Int) -> (Reading, Reading)? {
  if not 0 <= stage < @stages { return none }
  right = match @right {
    :threshold(value) => Reading { original: value, held: value }
    :field(track) => {
      other = try track.rehearsal.journeys.first_where(each => {
        each.sample.line == journey.sample.line
      })

      try reading_at(other, track.start + stage)
    }
  }

  (try reading_at(journey, @left.start + stage), right)
}

spec fn Trial.is_reversed_at(self, journey: Journey, stage: Int) -> Bool {
  @readings(journey, stage) is some((left, right)) and is_reversal(left, @operator, right)
}

spec fn Trial.keeps_answer_at(self, journey: Journey, stage: Int) -> Bool {
  if @readings(journey, stage) is some((left, right)) {
    @operator.answer(left.held, right.held) == @operator.answer(left.original, right.original)
  } else {
    true
  }
}

spec fn Trial.is_rejected_at(self, journey: Journey, stage: Int) -> Bool {
  @readings(journey, stage) is some((left, right))
    and (left.held is :rejected or right.held is :rejected)
}

spec fn Trial.reverses_as(self, journey: Journey, reversal: Reversal) -> Bool {
  journey.sample.line == reversal.line
    and @readings(journey, reversal.stage) is some((left, right))
    and is_reversal(left, @operator, right)
    and @operator.answer(left.original, right.original) == reversal.was
}

spec fn Trial.lapses_as(self, journey: Journey, lapse: Lapse) -> Bool {
  journey.sample.line == lapse.line
    and @is_rejected_at(journey, lapse.stage)
    and every earlier in 0..lapse.stage { not @is_rejected_at(journey, earlier) }
}

// Whether any row is reversed at an open stage.
pub spec fn Trial.is_reversed(self, fixed: FixedStages) -> Bool {
  any journey in @left.rehearsal.journeys {
    any stage in 0..@stages { @is_reversed_at(journey, stage) and not fixed.has(stage) }
  }
}

spec fn Outcome.has_row(self, line: Int) -> Bool {
  @reversals.any(each => each.line == line) or @lapses.any(each => each.line == line)
}

// Whether each list is in order of its lines, and no row is in both.
spec fn Outcome.has_each_row_once(self) -> Bool {
  (every at in 1..@reversals.size { @reversals[at - 1].line < @reversals[at].line })
    and (every at in 1..@lapses.size { @lapses[at - 1].line < @lapses[at].line })
    and every lapse in @lapses { @reversals.all(each => each.line != lapse.line) }
}
