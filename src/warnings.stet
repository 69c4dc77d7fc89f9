// Finds the comparisons that a recommended chain reverses while the other field stays as planned.
import ./advice { Choice }
import ./comparisons { Operator }
import ./plan { Field }
import ./planned { Planned }
import ./rehearsal { Rehearsal }
import ./reversals { Reversal, Track, Trial }
import ./stages { FixedStages }

// A comparison between two different fields.
pub data Link { left: Text, operator: Operator, right: Text }

pub Link is Shown {
  fn text(self) -> Text { "{@left} {@operator.symbol} {@right}" }
}

pub fn Link.other_than(self, column: Str) -> Text {
  if @left == column { @right } else { @left }
}

// The reversal's stage is one of the plan's, even if the offer adds a stage before those.
pub data Warning { link: Link, reversal: Reversal }

// Whether any row is reversed at an open stage of the plan, with the subject's revised values on
// its side of the link and the other field as it's planned.
spec fn Link.is_reversed_by(
  self,
  subject: Field,
  revised: Track,
  planned: Planned,
  fixed: FixedStages,
) -> Bool {
  stages = subject.formats.size
  if @left == subject.column {
    other = Track { rehearsal: planned.rehearsal_of(@right) }
    Trial { left: revised, operator: @operator, right: :field(other), stages }.is_reversed(fixed)
  } else {
    other = Track { rehearsal: planned.rehearsal_of(@left) }
    Trial { left: other, operator: @operator, right: :field(revised), stages }.is_reversed(fixed)
  }
}

// Returns one warning for each such comparison, in the plan's order. `rehearsal` has the subject's
// values, and `choice` is the advice about them.
pub fn find(
  subject: Field,
  rehearsal: Rehearsal,
  choice: Choice,
  planned: Planned,
  fixed: FixedStages,
) -> List<Warning> {
  spec all_links = links_of(subject.column, planned.fields)
  claim every warning in result { all_links.has(warning.link) }

  // A comparison has a warning just when the recommended chain reverses it.
  claim if choice is :recommended(offer) {
    all_links.is_empty()
      or any Rehearsal.rerun(given, chain) returned tried {
        given == rehearsal and chain == offer.chain and every link in all_links {
          result.any(warning => warning.link == link) == link.is_reversed_by(
            subject,
            Track { rehearsal: tried, start: offer.start },
            planned,
            fixed,
          )
        }
      }
  } else {
    result.is_empty()
  }

  :recommended(chosen) = choice else return []
  links = links_of(subject.column, planned.fields)
  if links.is_empty() { return [] }

  rerun = rehearsal.rerun(chosen.chain)
  revised = Track { rehearsal: rerun, start: chosen.start }
  var warnings = List<Warning>()
  for done, link in links {
    invariant every warning in warnings {
      warning.link.is_reversed_by(subject, revised, planned, fixed)
    }

    invariant every each in links[..done] {
      if each.is_reversed_by(subject, revised, planned, fixed) {
        warnings.any(found => found.link == each)
      }
    }

    if link.reversal_by(subject, revised, planned, fixed) is some(reversal) {
      warnings.push(Warning { link, reversal })
    }
  }

  warnings
}

fn Link.reversal_by(
  self,
  subject: Field,
  revised: Track,
  planned: Planned,
  fixed: FixedStages,
) -> Reversal? {
  claim (result is not none) == @is_reversed_by(subject, revised, planned, fixed)

  column = subject.column
  other = Track { rehearsal: planned.rehearsal_of(@other_than(column)) }
  (left, right) = if @left == column { (revised, other) } else { (other, revised) }
  stages = subject.formats.size
  Trial { left, operator: @operator, right: :field(right), stages }.first_reversal(fixed)
}

// The comparisons between this column and another, with it on either side.
fn links_of(column: Str, fields: [Field]) -> List<Link> {
  claim every link in result {
    link.left != link.right and (link.left == column or link.right == column)
  }

  claim every field in fields {
    every comparison in field.comparisons {
      if comparison.operand is :column(right) and right != field.column {
        result.has(Link { left: field.column, operator: comparison.operator, right })
          == (field.column == column or right == column)
      }
    }
  }

  var links = List<Link>()
  for field in fields {
    for comparison in field.comparisons {
      if comparison.operand is :column(right) and (field.column == column) != (right == column) {
        links.push(Link { left: field.column, operator: comparison.operator, right })
      }
    }
  }

  links
}
