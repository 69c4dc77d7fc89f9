// Tries a plan's comparisons on another chain for one field, while the others keep their originals.
import ./comparisons { Comparison }
import ./formats { Format }
import ./journey { Journey, Sample }
import ./plan { Field }
import ./rehearsal { Rehearsal }

// The fields that a run has read, and the samples of each.
pub data Originals { fields: [Field], columns: [List<Sample>] } where fields.size == columns.size

// A comparison of the field `left`, and a value on either side of it that changes its answer.
pub data Change { left: Text, comparison: Comparison, journey: Journey }

fn Originals.samples(self, column: Str) -> [Sample]? {
  from self
  claim if result is some(found) {
    any at, field in @fields { field.column == column and found == @columns[at] }
  }

  @columns[try @fields.find_where(field => field.column == column)]
}

// A rehearsal in which every stage holds the column's originals.
fn Originals.untouched(self, column: Str, stages: Size) -> Rehearsal {
  samples = @samples(column) else panic("both sides of a comparison have been read")
  Rehearsal.run(samples, List.filled(stages, Format.storage(:text)))
}

// Whether a value of `column` changes the comparison's answer at any open stage of its journey.
spec fn Originals.changes(
  self,
  left: Str,
  comparison: Comparison,
  column: Str,
  journey: Journey,
  fixed: [Int],
) -> Bool {
  operator = comparison.operator
  any stage in 0..journey.held.size {
    not fixed.has(stage) and match comparison.operand {
      :threshold(numeral) if left == column => operator.crosses(journey, numeral, stage)
      :column(right) if left == right => false
      :column(right) if left == column => @samples(right) is some(others) and any other in others {
        other.line == journey.sample.line and operator.crosses(journey, other.original, stage)
      }
      :column(right) if right == column => @samples(left) is some(others) and any other in others {
        other.line == journey.sample.line and operator.is_crossed(other.original, journey, stage)
      }
      else => false
    }
  }
}

pub spec fn Originals.keep_answers(self, column: Str, rehearsal: Rehearsal, fixed: [Int]) -> Bool {
  every field in @fields {
    every comparison in field.comparisons {
      every journey in rehearsal.journeys {
        not @changes(field.column, comparison, column, journey, fixed)
      }
    }
  }
}

// Returns the plan's first comparison that this rehearsal of `column` changes at an open stage, and
// the first row for which it does.
pub fn Originals.first_change(self, column: Str, rehearsal: Rehearsal, fixed: [Int]) -> Change? {
  claim (result is none) == @keep_answers(column, rehearsal, fixed)
  claim if result is some(found) {
    rehearsal.journeys.has(found.journey)
      and @changes(found.left, found.comparison, column, found.journey, fixed)
  }

  for field in @fields {
    for comparison in field.comparisons {
      if @first_changed_row(field.column, comparison, column, rehearsal, fixed) is some(row) {
        return Change { left: field.column, comparison, journey: rehearsal.journeys[row] }
      }
    }
  }

  none
}

fn Originals.first_changed_row(
  self,
  left: Str,
  comparison: Comparison,
  column: Str,
  rehearsal: Rehearsal,
  fixed: [Int],
) -> Int? {
  claim if result is some(row) {
    0 <= row < rehearsal.journeys.size
      and @changes(left, comparison, column, rehearsal.journeys[row], fixed)
  } else {
    every journey in rehearsal.journeys { not @changes(left, comparison, column, journey, fixed) }
  }

  (operator, stages) = (comparison.operator, rehearsal.chain.size)
  match comparison.operand {
    :threshold(numeral) if left == column =>
      operator.against_threshold(rehearsal, numeral, fixed).crossings.first()?.row
    :column(right) if left == column and right != column =>
      operator.against_column(rehearsal, @untouched(right, stages), fixed).crossings.first()?.row
    :column(right) if left != column and right == column => operator.against_column(
      @untouched(left, stages),
      rehearsal,
      fixed,
    ).crossings.first()?.other_row
    else => none
  }
}
