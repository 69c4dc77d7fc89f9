// The comparisons that matter to the business, and the rows for which their answers change.
import ./journey { Journey, Sample }
import ./formats { Format }
import ./rehearsal { Rehearsal }
import ./value { Numeral, Value }

// A symbol comes before any that's a prefix of it, so the first that matches is the right one.
pub table Operator | symbol: Str | if_below: Bool | if_equal: Bool | if_above: Bool {
  at_most          | "<="        | true           | true           | false
  at_least         | ">="        | false          | true           | true
  equal            | "=="        | false          | true           | false
  unequal          | "!="        | true           | false          | true
  below            | "<"         | true           | false          | false
  above            | ">"         | false          | false          | true
}

pub type Operand = threshold(Numeral) | column(Text)

// What a field is compared with, as in ">= 10000" or "<= credit_limit".
pub data Comparison { operator: Operator, operand: Operand }

pub Comparison is FromText {
  misfit = "must be one of < <= == != >= > and then a number or a column"

  fn read(text: Str) -> Comparison? {
    operator = try Operator.all.first_where(each => text.trim().starts_with(each.symbol))
    rest = text.trim().trim_prefix(operator.symbol).trim()
    if rest.is_empty() { return none }
    threshold = Numeral.parse(rest) catch _ {
      return Comparison { operator, operand: :column(rest) }
    }

    Comparison { operator, operand: :threshold(threshold) }
  }
}

pub Comparison is Shown {
  fn text(self) -> Text {
    match @operand {
      :threshold(numeral) => "{@operator.symbol} {numeral.text}"
      :column(name) => "{@operator.symbol} {name}"
    }
  }
}

// Sets the infinities on either side of the numbers. A rejected value can't be compared.
fn rank(value: Value) -> Int? {
  match value {
    :verbatim(_) | :finite(_) => 0
    :infinite(is_negative) => if is_negative { -1 } else { 1 }
    :rejected => none
  }
}

fn is_below(left: Value, right: Value) -> Bool? {
  if left.number() is some(a) and right.number() is some(b) { return a.is_below(b) }
  (try rank(left)) < (try rank(right))
}

fn Operator.answer(self, left: Value, right: Value) -> Bool? {
  if try is_below(left, right) { return @if_below }
  if try is_below(right, left) { @if_above } else { @if_equal }
}

// An answer that `was` one thing for the originals, and first becomes the opposite at `stage`.
pub data Flip { was: Bool, stage: Int, is_restored: Bool }

fn Operator.flip(self, left: Journey, right: Journey) -> Flip? {
  require left.held.size == right.held.size
  spec original = @answer(:verbatim(left.sample.original), :verbatim(right.sample.original))

  // No opposite answer is missed, and the one that's reported is the first.
  claim every stage in 0..left.held.size {
    if @answer(left.held[stage], right.held[stage]) is some(now) and now != original {
      result is some(found) and found.stage <= stage
    }
  }

  claim if result is some(found) {
    found.was == original
      and @answer(left.held[found.stage], right.held[found.stage]) == (not found.was)
  }

  was = @answer(:verbatim(left.sample.original), :verbatim(right.sample.original))
    else panic("an original is never rejected")
  for stage, held in left.held {
    if @answer(held, right.held[stage]) == (not was) {
      return Flip { was, stage, is_restored: @answer(left.final(), right.final()) == was }
    }
  }

  none
}

// A row whose answer changes. `row` is a position in the field's rehearsal, and `other_row` is one
// in the rehearsal of the column that it's compared with, if any.
pub data Crossing { flip: Flip, row: Int, other_row: Int? }

// The threshold itself stays exact at every stage.
pub fn Operator.against_threshold(self, field: Rehearsal, threshold: Numeral) -> List<Crossing> {
  untouched = List.filled(field.chain.size, Format.storage(:text))
  fixed = Journey.rehearse(Sample { line: 0, original: threshold }, untouched)
  var crossings = List<Crossing>()
  for row, journey in field.journeys {
    if @flip(journey, fixed) is some(flip) {
      crossings.push(Crossing { flip, row, other_row: none })
    }
  }

  crossings
}

// Compares the values that are on the same line. Both rehearsals are in order of their lines.
pub fn Operator.against_column(self, field: Rehearsal, other: Rehearsal) -> List<Crossing> {
  var crossings = List<Crossing>()
  for row, journey in field.journeys {
    other_row = other.journeys.partition_point(each => each.sample.line < journey.sample.line)
    partner = other.journeys.get(other_row) else break
    if partner.sample.line == journey.sample.line and @flip(journey, partner) is some(flip) {
      crossings.push(Crossing { flip, row, other_row })
    }
  }

  crossings
}
