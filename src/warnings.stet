// Finds the comparisons that a recommended chain reverses while the other field stays as planned.
import ./comparisons { Operator }
import ./findings { Findings, Survey }
import ./plan { Field }
import ./rehearsal { Rehearsal }
import ./reversals { Reversal, Track, Trial }

// A comparison between two different fields.
pub data Link { left: Text, operator: Operator, right: Text }

pub Link is Shown {
  fn text(self) -> Text { "{@left} {@operator.symbol} {@right}" }
}

pub fn Link.other_than(self, column: Str) -> Text {
  if @left == column { @right } else { @left }
}

// The reversal's stage is one of the plan's, even if the offer adds a stage before those.
pub data Warning { link: Link, reversal: Reversal }

// Whether any row is reversed at an open stage of the plan, with the subject's revised values on
// its side of the link and the other field as it's planned.
spec fn Link.is_reversed_by(self, subject: Findings, revised: Track, survey: Survey) -> Bool {
  stages = subject.field.formats.size
  if @left == subject.field.column {
    planned = Track { rehearsal: survey.planned.rehearsal_of(@right) }
    Trial { left: revised, operator: @operator, right: :field(planned), stages }.is_reversed(
      survey.fixed
    )
  } else {
    planned = Track { rehearsal: survey.planned.rehearsal_of(@left) }
    Trial { left: planned, operator: @operator, right: :field(revised), stages }.is_reversed(
      survey.fixed
    )
  }
}

// Returns one warning for each such comparison, in the plan's order.
pub fn find(subject: Findings, survey: Survey) -> List<Warning> {
  spec all_links = links_of(subject.field.column, survey.planned.fields)
  claim every warning in result { all_links.has(warning.link) }

  // A comparison has a warning just when the recommended chain reverses it.
  claim if subject.advice.choice is :recommended(offer) {
    all_links.is_empty()
      or any Rehearsal.rerun(given, chain) returned tried {
        given == subject.rehearsal and chain == offer.chain and every link in all_links {
          result.any(warning => warning.link == link)
            == link.is_reversed_by(subject, Track { rehearsal: tried, start: offer.start }, survey)
        }
      }
  } else {
    result.is_empty()
  }

  :recommended(chosen) = subject.advice.choice else return []
  links = links_of(subject.field.column, survey.planned.fields)
  if links.is_empty() { return [] }

  rerun = subject.rehearsal.rerun(chosen.chain)
  revised = Track { rehearsal: rerun, start: chosen.start }
  var warnings = List<Warning>()
  for done, link in links {
    invariant every warning in warnings { warning.link.is_reversed_by(subject, revised, survey) }
    invariant every each in links[..done] {
      if each.is_reversed_by(subject, revised, survey) { warnings.any(found => found.link == each) }
    }

    if link.reversal_by(subject, revised, survey) is some(reversal) {
      warnings.push(Warning { link, reversal })
    }
  }

  warnings
}

fn Link.reversal_by(self, subject: Findings, revised: Track, survey: Survey) -> Reversal? {
  claim (result is not none) == @is_reversed_by(subject, revised, survey)

  column = subject.field.column
  planned = Track { rehearsal: survey.planned.rehearsal_of(@other_than(column)) }
  (left, right) = if @left == column { (revised, planned) } else { (planned, revised) }
  stages = subject.field.formats.size
  Trial { left, operator: @operator, right: :field(right), stages }.first_reversal(survey.fixed)
}

// The comparisons between this column and another, with it on either side.
fn links_of(column: Str, fields: [Field]) -> List<Link> {
  claim every link in result {
    link.left != link.right and (link.left == column or link.right == column)
  }

  claim every field in fields {
    every comparison in field.comparisons {
      if comparison.operand is :column(right) and right != field.column {
        result.has(Link { left: field.column, operator: comparison.operator, right })
          == (field.column == column or right == column)
      }
    }
  }

  var links = List<Link>()
  for field in fields {
    for comparison in field.comparisons {
      if comparison.operand is :column(right) and (field.column == column) != (right == column) {
        links.push(Link { left: field.column, operator: comparison.operator, right })
      }
    }
  }

  links
}
