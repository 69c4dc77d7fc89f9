// Finds the comparisons that a recommended chain reverses while the other field stays as planned.
import ./advice { Choice }
import ./comparisons { Operator }
import ./plan { Field }
import ./planned { Planned }
import ./rehearsal { Rehearsal }
import ./reversals { Reversal, Track, Trial }
import ./stages { FixedStages }

// A comparison between two different fields.
pub data Link { left: Text, operator: Operator, right: Text }

pub Link is Shown {
  fn text(self) -> Text { "{@left} {@operator.symbol} {@right}" }
}

pub fn Link.other_than(self, column: Str) -> Text {
  if @left == column { @right } else { @left }
}

// The reversal's stage is one of the plan's, even if the offer adds a stage before those.
pub data Warning { link: Link, reversal: Reversal }

// The subject's values on its recommended chain, while the other fields stay as they're planned.
data Revision {
  subject: read Field,
  revised: Track,
  planned: read Planned,
  fixed: read FixedStages,
}

// Whether any of the link's rows is reversed at an open stage of the plan.
spec fn Revision.reverses(self, link: Link) -> Bool {
  (operator, stages) = (link.operator, @subject.formats.size)
  if link.left == @subject.column {
    other = Track { rehearsal: @planned.rehearsal_of(link.right) }
    Trial { left: @revised, operator, right: :field(other), stages }.is_reversed(@fixed)
  } else {
    other = Track { rehearsal: @planned.rehearsal_of(link.left) }
    Trial { left: other, operator, right: :field(@revised), stages }.is_reversed(@fixed)
  }
}

// Returns one warning for each such comparison, in the plan's order. `rehearsal` has the subject's
// values, and `choice` is the advice about them.
pub fn find(
  subject: Field,
  rehearsal: Rehearsal,
  choice: Choice,
  planned: Planned,
  fixed: FixedStages,
) -> List<Warning> {
  spec all_links = links_of(subject.column, planned.fields)
  claim every warning in result { all_links.has(warning.link) }

  // A comparison has a warning just when the recommended chain reverses it.
  claim if choice is :recommended(offer) {
    all_links.is_empty()
      or any Rehearsal.rerun(given, chain) returned tried {
        track = Track { rehearsal: tried, start: offer.start }
        expected = Revision { subject, revised: track, planned, fixed }
        given == rehearsal and chain == offer.chain and every link in all_links {
          result.any(warning => warning.link == link) == expected.reverses(link)
        }
      }
  } else {
    result.is_empty()
  }

  :recommended(chosen) = choice else return []
  links = links_of(subject.column, planned.fields)
  if links.is_empty() { return [] }

  rerun = rehearsal.rerun(chosen.chain)
  revised = Track { rehearsal: rerun, start: chosen.start }
  revision = Revision { subject, revised, planned, fixed }
  var warnings = List<Warning>()
  for done, link in links {
    invariant every warning in warnings { revision.reverses(warning.link) }
    invariant every each in links[..done] {
      if revision.reverses(each) { warnings.any(found => found.link == each) }
    }

    if revision.first_reversal(link) is some(reversal) { warnings.push(Warning { link, reversal }) }
  }

  warnings
}

fn Revision.first_reversal(self, link: Link) -> Reversal? {
  claim (result is not none) == @reverses(link)

  other = Track { rehearsal: @planned.rehearsal_of(link.other_than(@subject.column)) }
  (left, right) = if link.left == @subject.column { (@revised, other) } else { (other, @revised) }
  stages = @subject.formats.size
  Trial { left, operator: link.operator, right: :field(right), stages }.first_reversal(@fixed)
}

// The comparisons between this column and another, with it on either side.
fn links_of(column: Str, fields: [Field]) -> List<Link> {
  claim every link in result {
    link.left != link.right and (link.left == column or link.right == column)
  }

  claim every field in fields {
    every comparison in field.comparisons {
      if comparison.operand is :column(right) and right != field.column {
        result.has(Link { left: field.column, operator: comparison.operator, right })
          == (field.column == column or right == column)
      }
    }
  }

  var links = List<Link>()
  for field in fields {
    for comparison in field.comparisons {
      if comparison.operand is :column(right) and (field.column == column) != (right == column) {
        links.push(Link { left: field.column, operator: comparison.operator, right })
      }
    }
  }

  links
}
