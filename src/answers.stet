// Tries a plan's comparisons on another chain for one field, while the others keep their originals.
import ./comparisons { Comparison }
import ./formats { Format }
import ./journey { Journey, Sample }
import ./plan { Field }
import ./rehearsal { Rehearsal }
import ./reversals { Reading, Track, Trial, is_reversal, reading_at }
import ./stages { FixedStages }
import ./value { Numeral }

// The fields that a run has read, and the samples of each.
pub data Originals { fields: [Field], columns: [List<Sample>] } where fields.size == columns.size

// A value of the field that's being tried, and a comparison of the field `left` that it reverses.
// The value may be on either side.
pub data Culprit { journey: Journey, left: Text, comparison: Comparison }

fn Originals.samples(self, column: Str) -> [Sample]? {
  from self
  claim if result is some(found) {
    any at, field in @fields { field.column == column and found == @columns[at] }
  }

  @columns[try @fields.find_where(field => field.column == column)]
}

// A rehearsal in which every stage holds the column's originals.
fn Originals.untouched(self, column: Str, stages: Size) -> Rehearsal {
  claim result.chain.size == stages
  claim @samples(column) is some(samples)
    and result.journeys.size == samples.size
    and every at, journey in result.journeys { journey.sample == samples[at] }
  claim every journey in result.journeys {
    every held in journey.held { held == :verbatim(journey.sample.original) }
  }

  supplied = @samples(column) else panic("both sides of a comparison have been read")
  Rehearsal.run(supplied, List.filled(stages, Format.storage(:text)))
}

spec fn exactly(numeral: Numeral) -> Reading {
  Reading { original: :verbatim(numeral), held: :verbatim(numeral) }
}

// Whether a value of `column` reverses the comparison at any open stage of its journey.
spec fn Originals.is_culprit(
  self,
  journey: Journey,
  column: Str,
  left: Str,
  comparison: Comparison,
  fixed: FixedStages,
) -> Bool {
  operator = comparison.operator
  any stage in 0..journey.held.size {
    not fixed.has(stage) and reading_at(journey, stage) is some(own) and match comparison.operand {
      :threshold(numeral) if left == column => is_reversal(own, operator, exactly(numeral))
      :column(right) if left == right => false
      :column(right) if left == column => @samples(right) is some(others) and any other in others {
        other.line == journey.sample.line and is_reversal(own, operator, exactly(other.original))
      }
      :column(right) if right == column => @samples(left) is some(others) and any other in others {
        other.line == journey.sample.line and is_reversal(exactly(other.original), operator, own)
      }
      else => false
    }
  }
}

pub spec fn Originals.keep_answers(
  self,
  column: Str,
  rehearsal: Rehearsal,
  fixed: FixedStages,
) -> Bool {
  every field in @fields {
    every comparison in field.comparisons {
      every journey in rehearsal.journeys {
        not @is_culprit(journey, column, field.column, comparison, fixed)
      }
    }
  }
}

// Returns the plan's first comparison that this rehearsal of `column` reverses at an open stage,
// and the first value for which it does.
pub fn Originals.first_culprit(
  self,
  column: Str,
  rehearsal: Rehearsal,
  fixed: FixedStages,
) -> Culprit? {
  claim (result is none) == @keep_answers(column, rehearsal, fixed)
  claim if result is some(found) {
    rehearsal.journeys.has(found.journey)
      and @is_culprit(found.journey, column, found.left, found.comparison, fixed)
  }

  for field in @fields {
    for comparison in field.comparisons {
      at = @find_culprit(column, rehearsal, field.column, comparison, fixed) else continue
      return Culprit { journey: rehearsal.journeys[at], left: field.column, comparison }
    }
  }

  none
}

// The position of the first value that reverses this one comparison.
fn Originals.find_culprit(
  self,
  column: Str,
  rehearsal: Rehearsal,
  left: Str,
  comparison: Comparison,
  fixed: FixedStages,
) -> Int? {
  claim if result is some(at) {
    0 <= at < rehearsal.journeys.size
      and @is_culprit(rehearsal.journeys[at], column, left, comparison, fixed)
  } else {
    every journey in rehearsal.journeys {
      not @is_culprit(journey, column, left, comparison, fixed)
    }
  }

  proof rehearsal.lines_rise()
  operator = comparison.operator
  match comparison.operand {
    :threshold(numeral) if left == column =>
      Trial.of(rehearsal, operator, :threshold(:verbatim(numeral))).first_reversal(fixed)?.row.left
    :column(right) if left == column and right != column => {
      other = @untouched(right, rehearsal.chain.size)
      proof other.lines_rise()
      Trial.of(rehearsal, operator, :field(Track { rehearsal: other }))
        .first_reversal(fixed)?.row.left
    }
    :column(right) if left != column and right == column => {
      other = @untouched(left, rehearsal.chain.size)
      Trial.of(other, operator, :field(Track { rehearsal })).first_reversal(fixed)?.row.right
    }
    else => none
  }
}
