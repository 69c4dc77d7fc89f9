// Finds the comparisons that a recommended chain reverses while the other field stays as planned.
import ./comparisons { Operator }
import ./findings { Findings, Survey }
import ./journey { Journey }
import ./plan { Field }
import ./rehearsal { Rehearsal }

// A comparison between two different fields.
pub data Link { left: Text, operator: Operator, right: Text }

pub Link is Shown {
  fn text(self) -> Text { "{@left} {@operator.symbol} {@right}" }
}

pub fn Link.other_than(self, column: Str) -> Text {
  if @left == column { @right } else { @left }
}

// A line whose comparison gives `answer` at this stage of the plan, though its originals don't.
pub data Turn { line: Size, stage: Int, answer: Bool }

pub data Warning { link: Link, turn: Turn }

// One side of a comparison. `start` is the position in its chain of the plan's first stage.
data Side { rehearsal: read Rehearsal, start: Size }

// Whether two values from one line give the opposite answer to their originals', at these positions
// in their chains.
spec fn is_opposite(operator: Operator, a: Journey, a_at: Int, b: Journey, b_at: Int) -> Bool {
  a.sample.line == b.sample.line
    and 0 <= a_at < a.held.size
    and 0 <= b_at < b.held.size
    and operator.answer(a.held[a_at], b.held[b_at]) is some(now)
    and now != operator.answer(:verbatim(a.sample.original), :verbatim(b.sample.original))
}

// Whether any line does that at an open stage of the plan.
spec fn is_reversed(
  operator: Operator,
  left: Side,
  right: Side,
  stages: Int,
  fixed: [Int],
) -> Bool {
  any a in left.rehearsal.journeys {
    any b in right.rehearsal.journeys {
      any stage in 0..stages {
        not fixed.has(stage)
          and is_opposite(operator, a, left.start + stage, b, right.start + stage)
      }
    }
  }
}

// The same, with the subject on one side of the link and the other field as it's planned.
spec fn Link.is_reversed_by(self, subject: Findings, revised: Side, survey: Survey) -> Bool {
  stages = subject.field.formats.size
  if @left == subject.field.column {
    planned = Side { rehearsal: survey.rehearsal_of(@right), start: 0 }
    is_reversed(@operator, revised, planned, stages, survey.fixed)
  } else {
    planned = Side { rehearsal: survey.rehearsal_of(@left), start: 0 }
    is_reversed(@operator, planned, revised, stages, survey.fixed)
  }
}

// Returns one warning for each such comparison, in the plan's order.
pub fn find(subject: Findings, survey: Survey) -> List<Warning> {
  spec all_links = links_of(subject.field.column, survey.needed)
  claim every warning in result { all_links.has(warning.link) }

  // A comparison has a warning just when the recommended chain reverses it.
  claim if subject.advice.choice is :recommended(offer) {
    all_links.is_empty()
      or any Rehearsal.rerun(given, chain) returned tried {
        given == subject.rehearsal and chain == offer.chain and every link in all_links {
          result.any(warning => warning.link == link)
            == link.is_reversed_by(subject, Side { rehearsal: tried, start: offer.start }, survey)
        }
      }
  } else {
    result.is_empty()
  }

  :recommended(chosen) = subject.advice.choice else return []
  links = links_of(subject.field.column, survey.needed)
  if links.is_empty() { return [] }

  rerun = subject.rehearsal.rerun(chosen.chain)
  revised = Side { rehearsal: rerun, start: chosen.start }
  var warnings = List<Warning>()
  for done, link in links {
    invariant every warning in warnings { warning.link.is_reversed_by(subject, revised, survey) }
    invariant every each in links[..done] {
      if each.is_reversed_by(subject, revised, survey) { warnings.any(found => found.link == each) }
    }

    if link.turn_by(subject, revised, survey) is some(turn) {
      warnings.push(Warning { link, turn })
    }
  }

  warnings
}

fn Link.turn_by(self, subject: Findings, revised: Side, survey: Survey) -> Turn? {
  claim (result is not none) == @is_reversed_by(subject, revised, survey)

  column = subject.field.column
  planned = Side { rehearsal: survey.rehearsal_of(@other_than(column)), start: 0 }
  (left, right) = if @left == column { (revised, planned) } else { (planned, revised) }
  first_turn(@operator, left, right, subject.field.formats.size, survey.fixed)
}

// The comparisons between this column and another, with it on either side.
fn links_of(column: Str, fields: [Field]) -> List<Link> {
  claim every link in result {
    link.left != link.right and (link.left == column or link.right == column)
  }

  claim every field in fields {
    every comparison in field.comparisons {
      if comparison.operand is :column(right) and right != field.column {
        result.has(Link { left: field.column, operator: comparison.operator, right })
          == (field.column == column or right == column)
      }
    }
  }

  var links = List<Link>()
  for field in fields {
    for comparison in field.comparisons {
      if comparison.operand is :column(right) and (field.column == column) != (right == column) {
        links.push(Link { left: field.column, operator: comparison.operator, right })
      }
    }
  }

  links
}

// The first line that gets the opposite answer at one of the plan's stages that isn't fixed, and
// the first such stage.
fn first_turn(operator: Operator, left: Side, right: Side, stages: Size, fixed: [Int]) -> Turn? {
  require left.rehearsal.is_in_line_order(), right.rehearsal.is_in_line_order()
  claim (result is not none) == is_reversed(operator, left, right, stages, fixed)

  for journey in left.rehearsal.journeys {
    row = right.rehearsal.row_on(journey.sample.line) else continue
    partner = right.rehearsal.journeys[row]
    answer = not operator.original_answer(journey, partner)
    for stage in 0..stages {
      now = operator.answer(journey.held[left.start + stage], partner.held[right.start + stage])
      if now == answer and not fixed.has(stage) {
        return Turn { line: journey.sample.line, stage, answer }
      }
    }
  }

  none
}
