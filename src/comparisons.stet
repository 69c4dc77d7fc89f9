// The comparisons that matter to the business, and the rows for which their answers change or are
// lost.
import ./journey { Journey, Sample }
import ./formats { Format }
import ./number { Number }
import ./rehearsal { Rehearsal }
import ./value { Numeral, Value }

// A symbol comes before any that's a prefix of it, so the first that matches is the right one.
pub table Operator | symbol: Str | if_below: Bool | if_equal: Bool | if_above: Bool {
  at_most          | "<="        | true           | true           | false
  at_least         | ">="        | false          | true           | true
  equal            | "=="        | false          | true           | false
  unequal          | "!="        | true           | false          | true
  below            | "<"         | true           | false          | false
  above            | ">"         | false          | false          | true
}

pub type Operand = threshold(Numeral) | column(Text)

// What a field is compared with, as in ">= 10000" or "<= credit_limit".
pub data Comparison { operator: Operator, operand: Operand }

pub Comparison is FromText {
  misfit = "must be one of < <= == != >= > and then a number or a column"

  fn read(text: Str) -> Comparison? {
    operator = try Operator.all.first_where(each => text.trim().starts_with(each.symbol))
    rest = text.trim().trim_prefix(operator.symbol).trim()
    if rest.is_empty() { return none }
    threshold = Numeral.parse(rest) catch _ {
      return Comparison { operator, operand: :column(rest) }
    }

    Comparison { operator, operand: :threshold(threshold) }
  }
}

pub Comparison is Shown {
  fn text(self) -> Text {
    match @operand {
      :threshold(numeral) => "{@operator.symbol} {numeral.text}"
      :column(name) => "{@operator.symbol} {name}"
    }
  }
}

// Sets the infinities on either side of the numbers. A rejected value can't be compared.
fn rank(value: Value) -> Int? {
  match value {
    :verbatim(_) | :finite(_) => 0
    :infinite(is_negative) => if is_negative { -1 } else { 1 }
    :rejected => none
  }
}

fn is_below(left: Value, right: Value) -> Bool? {
  if left.number() is some(a) and right.number() is some(b) { return a.is_below(b) }
  (try rank(left)) < (try rank(right))
}

pub fn Operator.answer(self, left: Value, right: Value) -> Bool? {
  claim (result is none) == (left is :rejected or right is :rejected)
  claim if left.number() is some(a) and right.number() is some(b) {
    result == match self {
      :below => a.is_below(b)
      :at_most => a.is_below(b) or a == b
      :equal => a == b
      :unequal => a != b
      :at_least => b.is_below(a) or a == b
      :above => b.is_below(a)
    }
  }

  if try is_below(left, right) { return @if_below }
  if try is_below(right, left) { @if_above } else { @if_equal }
}

// The same for two numbers, which always have an answer.
pub fn Operator.compare(self, left: Number, right: Number) -> Bool {
  claim @answer(:finite(left), :finite(right)) == result

  if left.is_below(right) {
    @if_below
  } else if right.is_below(left) {
    @if_above
  } else {
    @if_equal
  }
}

pub fn Operator.original_answer(self, left: Journey, right: Journey) -> Bool {
  @answer(:verbatim(left.sample.original), :verbatim(right.sample.original))
    else panic("an original is never rejected")
}

// An answer that `was` one thing for the originals, and first becomes the opposite at `stage`.
pub data Flip { was: Bool, stage: Int, is_restored: Bool }

fn Operator.flip(self, left: Journey, right: Journey, ignored: [Int]) -> Flip? {
  require left.held.size == right.held.size
  spec original = @answer(:verbatim(left.sample.original), :verbatim(right.sample.original))

  // No opposite answer is missed, and the one that's reported is the first.
  claim every stage in 0..left.held.size {
    if @answer(left.held[stage], right.held[stage]) is some(now) and now != original {
      ignored.has(stage) or (result is some(found) and found.stage <= stage)
    }
  }

  claim if result is some(found) {
    found.was == original
      and not ignored.has(found.stage)
      and @answer(left.held[found.stage], right.held[found.stage]) == (not found.was)
  }

  was = @original_answer(left, right)
  for stage, held in left.held {
    if @answer(held, right.held[stage]) == (not was) and not ignored.has(stage) {
      return Flip { was, stage, is_restored: @answer(left.final(), right.final()) == was }
    }
  }

  none
}

// A row whose answer changes. `row` is a position in the field's rehearsal, and `other_row` is one
// in the rehearsal of the column that it's compared with, if any.
pub data Crossing { flip: Flip, row: Int, other_row: Int? }

// A row that never gives the opposite answer, but gives none from `stage` on.
pub data Lapse { stage: Int, row: Int, other_row: Int? }

// The rows that don't give their original answer at every stage.
pub data Outcome { crossings: List<Crossing>, lapses: List<Lapse> }

pub fn Outcome.is_empty(self) -> Bool { @crossings.is_empty() and @lapses.is_empty() }

// The first stage at which either value is rejected.
fn first_rejection(left: Journey, right: Journey) -> Int? {
  require left.held.size == right.held.size
  claim if result is some(first) { 0 <= first < left.held.size }
  claim every stage in 0..left.held.size {
    (left.held[stage] is :rejected or right.held[stage] is :rejected)
      == (result is some(first) and first <= stage)
  }

  for stage, held in left.held {
    if held is :rejected or right.held[stage] is :rejected { return stage }
  }

  none
}

// Whether the row is listed, as changing its answer no later than this stage.
spec fn lists(crossings: [Crossing], row: Int, stage: Int) -> Bool {
  any crossing in crossings { crossing.row == row and crossing.flip.stage <= stage }
}

spec fn has_each_row_once(crossings: [Crossing]) -> Bool {
  every at in 1..crossings.size { crossings[at - 1].row < crossings[at].row }
}

// Whether a stage gives the opposite answer to the originals'.
pub spec fn Operator.crosses(self, journey: Journey, threshold: Numeral, stage: Int) -> Bool {
  0 <= stage < journey.held.size
    and @answer(journey.held[stage], :verbatim(threshold)) is some(now)
    and now != @answer(:verbatim(journey.sample.original), :verbatim(threshold))
}

// The same, for two values from one line of the dataset.
spec fn Operator.reverses(self, left: Journey, right: Journey, stage: Int) -> Bool {
  left.sample.line == right.sample.line
    and 0 <= stage < min(left.held.size, right.held.size)
    and @answer(left.held[stage], right.held[stage]) is some(now)
    and now != @answer(:verbatim(left.sample.original), :verbatim(right.sample.original))
}

// Whether every stage gives the originals' answer.
spec fn Operator.always_holds(self, left: Journey, right: Journey) -> Bool {
  every stage in 0..min(left.held.size, right.held.size) {
    @answer(left.held[stage], right.held[stage])
      == @answer(:verbatim(left.sample.original), :verbatim(right.sample.original))
  }
}

spec fn Operator.is_real(self, crossing: Crossing, field: Rehearsal, other: Rehearsal) -> Bool {
  field.journeys.get(crossing.row) is some(journey)
    and crossing.other_row is some(other_row)
    and other.journeys.get(other_row) is some(partner)
    and @reverses(journey, partner, crossing.flip.stage)
}

spec fn Lapse.is_real(self, field: Rehearsal, other: Rehearsal) -> Bool {
  field.journeys.get(@row) is some(journey)
    and @other_row is some(other_row)
    and other.journeys.get(other_row) is some(partner)
    and journey.sample.line == partner.sample.line
    and first_rejection(journey, partner) == @stage
}

// Whether the row is listed, as either changing or losing its answer.
spec fn Outcome.has_row(self, row: Int) -> Bool {
  @crossings.any(each => each.row == row) or @lapses.any(each => each.row == row)
}

// Whether each lost row is listed once, and isn't among the changed ones.
spec fn Outcome.has_each_lapse_once(self) -> Bool {
  every at, lapse in @lapses {
    (at == 0 or @lapses[at - 1].row < lapse.row) and @crossings.all(each => each.row != lapse.row)
  }
}

// The threshold itself stays exact at every stage. Changed answers at `ignored` stages don't count.
pub fn Operator.against_threshold(
  self,
  field: Rehearsal,
  threshold: Numeral,
  ignored: [Int] = [],
) -> Outcome {
  // There's only nothing to report if every row gives its original answer at every stage.
  claim if result.is_empty() and ignored.is_empty() {
    every journey in field.journeys {
      every held in journey.held {
        @answer(held, :verbatim(threshold))
          == @answer(:verbatim(journey.sample.original), :verbatim(threshold))
      }
    }
  }

  // Every row whose answer changes is listed, and no other.
  claim every row, journey in field.journeys {
    every stage in 0..field.chain.size {
      if @crosses(journey, threshold, stage) and not ignored.has(stage) {
        lists(result.crossings, row, stage)
      }
    }
  }

  claim every crossing in result.crossings {
    0 <= crossing.row < field.journeys.size
      and @crosses(field.journeys[crossing.row], threshold, crossing.flip.stage)
  }

  claim every crossing in result.crossings { not ignored.has(crossing.flip.stage) }
  claim has_each_row_once(result.crossings)

  // Every other row that's rejected is listed as lost, at the first stage that rejects it.
  claim every row, journey in field.journeys {
    if journey.final() is :rejected { result.has_row(row) }
  }

  claim every lapse in result.lapses {
    field.journeys.get(lapse.row) is some(journey)
      and journey.held.get(lapse.stage) is some(:rejected)
      and journey.received_by(lapse.stage) is not :rejected
  }

  claim result.has_each_lapse_once()

  untouched = List.filled(field.chain.size, Format.storage(:text))
  exact = Journey.rehearse(Sample { line: 0, original: threshold }, untouched)
  var crossings = List<Crossing>(), lapses = List<Lapse>()
  for row, journey in field.journeys {
    invariant every crossing in crossings {
      0 <= crossing.row < row
        and @crosses(field.journeys[crossing.row], threshold, crossing.flip.stage)
    }

    if @flip(journey, exact, ignored) is some(flip) {
      crossings.push(Crossing { flip, row, other_row: none })
    } else if first_rejection(journey, exact) is some(stage) {
      lapses.push(Lapse { stage, row, other_row: none })
    }
  }

  Outcome { crossings, lapses }
}

// Compares the values that are on the same line. Changed answers at `ignored` stages don't count.
pub fn Operator.against_column(
  self,
  field: Rehearsal,
  other: Rehearsal,
  ignored: [Int] = [],
) -> Outcome {
  // There's only nothing to report if every row gives its original answer at every stage.
  claim if result.is_empty() and ignored.is_empty() {
    every journey in field.journeys {
      every partner in other.journeys {
        if journey.sample.line == partner.sample.line { @always_holds(journey, partner) }
      }
    }
  }

  // Every row whose answer changes is listed, and no other.
  claim every row, journey in field.journeys {
    every partner in other.journeys {
      every stage in 0..field.chain.size {
        if @reverses(journey, partner, stage) and not ignored.has(stage) {
          lists(result.crossings, row, stage)
        }
      }
    }
  }

  claim every crossing in result.crossings { @is_real(crossing, field, other) }
  claim every crossing in result.crossings { not ignored.has(crossing.flip.stage) }
  claim has_each_row_once(result.crossings)

  // Every other row with a rejected side is listed as lost, at the first stage that rejects either.
  claim every row, journey in field.journeys {
    every partner in other.journeys {
      if journey.sample.line == partner.sample.line
          and (journey.final() is :rejected or partner.final() is :rejected) {
        result.has_row(row)
      }
    }
  }

  claim every lapse in result.lapses { lapse.is_real(field, other) }
  claim result.has_each_lapse_once()

  var crossings = List<Crossing>(), lapses = List<Lapse>()
  for row, journey in field.journeys {
    invariant every lapse in lapses { lapse.row < row }

    other_row = other.row_on(journey.sample.line) else continue
    partner = other.journeys[other_row]
    if @flip(journey, partner, ignored) is some(flip) {
      crossings.push(Crossing { flip, row, other_row })
    } else if first_rejection(journey, partner) is some(stage) {
      lapses.push(Lapse { stage, row, other_row })
    }
  }

  Outcome { crossings, lapses }
}
