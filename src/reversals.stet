// Tries a comparison on every row, at every stage.
//
// A row is a line of the dataset on which both sides have a value. At each stage it gives the same
// answer as its originals, or the opposite one, which is a reversal, or none, which is a lapse.
import ./comparisons { Operator }
import ./journey { Journey }
import ./number { Number }
import ./rehearsal { Rehearsal }
import ./stages { FixedStages }
import ./value { Value }

// A comparison, the values on its two sides, and how many stages it's tried at.
pub data Trial { left: Track, operator: Operator, right: Side, stages: Size }

// A field's values. `start` is the position in their chain of the first stage that's tried.
pub data Track { rehearsal: read Rehearsal, start: Size = 0 }

// A threshold is the same on every line, and at every stage.
pub type Side = threshold(Value) | field(Track)

// A row's line, and the position of each side's value in its rehearsal. A threshold has none.
pub data Row { line: Size, left: Int, right: Int? }

// A row whose answer `was` one thing for its originals, and first becomes the opposite at `stage`.
// It's restored if the last stage gives the original answer again.
pub data Reversal { row: Row, stage: Int, was: Bool, is_restored: Bool }

// A row that's never reversed, but has no answer from `stage` on, because a side is rejected.
pub data Lapse { row: Row, stage: Int }

// The rows that don't give their original answer at every stage.
pub data Outcome { reversals: List<Reversal>, lapses: List<Lapse> }

// Tries every stage of the left side's chain.
pub fn Trial.of(left: Rehearsal, operator: Operator, take right: Side) -> Trial {
  Trial { left: Track { rehearsal: left }, operator, right, stages: left.chain.size }
}

// Fixed stages count like any other here.
pub fn Trial.outcome(self) -> Outcome {
  spec journeys = @left.rehearsal.journeys

  // There's only nothing to report if every row gives its original answer at every stage.
  claim if result.reversals.is_empty() and result.lapses.is_empty() {
    every journey in journeys {
      every stage in 0..@stages { @keeps_answer_at(journey, stage) }
    }
  }

  // Every row that's reversed is listed, at the first stage that reverses it, and no other is.
  claim every journey in journeys {
    every stage in 0..@stages {
      if @is_reversed_at(journey, stage) {
        result.reversals.any(each => each.row.line == journey.sample.line and each.stage <= stage)
      }
    }
  }

  claim every reversal in result.reversals { @has_reversal(reversal) }

  // Every other row with a rejected side is listed as a lapse, at the first stage that rejects one.
  claim every journey in journeys {
    if @is_rejected_at(journey, @stages - 1) { result.has_row(journey.sample.line) }
  }

  claim every lapse in result.lapses { @has_lapse(lapse) }
  claim result.has_each_row_once()

  none_fixed = FixedStages {}
  var reversals = List<Reversal>(), lapses = List<Lapse>()
  for at in 0..@left.rehearsal.journeys.size {
    invariant every later in at..journeys.size {
      reversals.all(each => each.row.line < journeys[later].sample.line)
        and lapses.all(each => each.row.line < journeys[later].sample.line)
    }

    match @follow(at, none_fixed) {
      some(:reversal(reversal)) => reversals.push(reversal)
      some(:lapse(lapse)) => lapses.push(lapse)
      none => {}
    }
  }

  Outcome { reversals, lapses }
}

// The first row that's reversed at an open stage, and the first such stage.
pub fn Trial.first_reversal(self, fixed: FixedStages) -> Reversal? {
  claim (result is not none) == @is_reversed(fixed)
  claim if result is some(found) { @has_reversal(found) and not fixed.has(found.stage) }
  claim if result is some(found) {
    every journey in @left.rehearsal.journeys {
      every stage in 0..@stages {
        if @is_reversed_at(journey, stage) and not fixed.has(stage) {
          found.row.line < journey.sample.line
            or (found.row.line == journey.sample.line and found.stage <= stage)
        }
      }
    }
  }

  proof @left.rehearsal.lines_rise()
  for at in 0..@left.rehearsal.journeys.size {
    if @follow(at, fixed) is some(:reversal(reversal)) { return reversal }
  }

  none
}

type Event = reversal(Reversal) | lapse(Lapse)

// Follows the row of one of the left side's values, until it's reversed at an open stage or lapses.
// It's inline because a call for each row would cost as much as a short row's comparisons.
inline fn Trial.follow(self, at: Int, fixed: FixedStages) -> Event? {
  require 0 <= at < @left.rehearsal.journeys.size
  spec followed = @left.rehearsal.journeys[at]
  claim every stage in 0..@stages {
    if @is_reversed_at(followed, stage) and not fixed.has(stage) {
      result is some(:reversal(found)) and found.stage <= stage
    }
  }

  claim match result {
    some(:reversal(found)) =>
      found.row.left == at and @has_reversal(found) and not fixed.has(found.stage)
    some(:lapse(found)) => found.row.left == at and @has_lapse(found)
    none => every stage in 0..@stages { not @is_rejected_at(followed, stage) }
  }

  journey = @left.rehearsal.journeys[at]
  left = Term.value(journey, @left.start)
  (right, position) = try @right.on_line(journey.sample.line)
  row = Row { line: journey.sample.line, left: at, right: position }
  was = @operator.compare(left.original(), right.original())
  for stage in 0..@stages {
    now = @operator.answer(left.at(stage), right.at(stage)) else return :lapse(Lapse { row, stage })
    if now != was and not fixed.has(stage) {
      is_restored = @operator.answer(left.at(@stages - 1), right.at(@stages - 1)) == was
      return :reversal(Reversal { row, stage, was, is_restored })
    }
  }

  none
}

// One side of one row.
type Term = threshold(read Value) | value(journey: read Journey, start: Size)

// What this side is on a line, and that value's position, unless the cell was empty.
fn Side.on_line(self, line: Size) -> (Term, Int?)? {
  match self {
    :threshold(value) => (:threshold(value), none)
    :field(track) => {
      position = try track.rehearsal.row_on(line)
      (:value(track.rehearsal.journeys[position], track.start), position)
    }
  }
}

fn Term.original(self) -> read Number {
  match self {
    :threshold(value) => value.number() else panic("a threshold is a number")
    :value(journey, _) => journey.sample.original.number
  }
}

fn Term.at(self, stage: Int) -> read Value {
  match self {
    :threshold(value) => value
    :value(journey, start) => journey.held[start + stage]
  }
}

// The rest of this file is the claims' own account of a trial, which the code above doesn't use.

// One side of a row as it was supplied, and as one stage holds it.
pub spec data Reading { original: Value, held: Value }

pub spec fn reading_at(journey: Journey, position: Int) -> Reading? {
  Reading { original: :verbatim(journey.sample.original), held: try journey.held.get(position) }
}

// Whether the stage gives the opposite of the originals' answer.
pub spec fn is_reversal(left: Reading, operator: Operator, right: Reading) -> Bool {
  operator.answer(left.held, right.held) is some(now)
    and now != operator.answer(left.original, right.original)
}

// Both sides of this journey's row, if it has one.
spec fn Trial.readings(self, journey: Journey, stage: Int) -> (Reading, Reading)? {
  if not 0 <= stage < @stages { return none }
  right = match @right {
    :threshold(value) => Reading { original: value, held: value }
    :field(track) => {
      other = try track.rehearsal.journeys.first_where(each => {
        each.sample.line == journey.sample.line
      })

      try reading_at(other, track.start + stage)
    }
  }

  (try reading_at(journey, @left.start + stage), right)
}

spec fn Trial.is_reversed_at(self, journey: Journey, stage: Int) -> Bool {
  @readings(journey, stage) is some((left, right)) and is_reversal(left, @operator, right)
}

spec fn Trial.keeps_answer_at(self, journey: Journey, stage: Int) -> Bool {
  if @readings(journey, stage) is some((left, right)) {
    @operator.answer(left.held, right.held) == @operator.answer(left.original, right.original)
  } else {
    true
  }
}

spec fn Trial.is_rejected_at(self, journey: Journey, stage: Int) -> Bool {
  @readings(journey, stage) is some((left, right))
    and (left.held is :rejected or right.held is :rejected)
}

// The row's value on the left, if both of its positions are on its line.
spec fn Trial.journey_of(self, row: Row) -> Journey? {
  journey = try @left.rehearsal.journeys.get(row.left)
  is_paired = match @right {
    :threshold(_) => row.right is none
    :field(track) =>
      row.right is some(at) and track.rehearsal.journeys.get(at)?.sample.line == row.line
  }

  if is_paired and journey.sample.line == row.line { journey } else { none }
}

spec fn Trial.has_reversal(self, reversal: Reversal) -> Bool {
  @journey_of(reversal.row) is some(journey)
    and @readings(journey, reversal.stage) is some((left, right))
    and is_reversal(left, @operator, right)
    and @operator.answer(left.original, right.original) == reversal.was
}

spec fn Trial.has_lapse(self, lapse: Lapse) -> Bool {
  @journey_of(lapse.row) is some(journey)
    and @is_rejected_at(journey, lapse.stage)
    and every earlier in 0..lapse.stage { not @is_rejected_at(journey, earlier) }
}

// Whether any row is reversed at an open stage.
pub spec fn Trial.is_reversed(self, fixed: FixedStages) -> Bool {
  any journey in @left.rehearsal.journeys {
    any stage in 0..@stages { @is_reversed_at(journey, stage) and not fixed.has(stage) }
  }
}

spec fn Outcome.has_row(self, line: Int) -> Bool {
  @reversals.any(each => each.row.line == line) or @lapses.any(each => each.row.line == line)
}

// Whether each list is in order of its lines, and no row is in both.
spec fn Outcome.has_each_row_once(self) -> Bool {
  (every at in 1..@reversals.size { @reversals[at - 1].row.line < @reversals[at].row.line })
    and (every at in 1..@lapses.size { @lapses[at - 1].row.line < @lapses[at].row.line })
    and every lapse in @lapses { @reversals.all(each => each.row.line != lapse.row.line) }
}
