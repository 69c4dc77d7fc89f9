// Finds the comparisons that a recommended chain reverses while the other field stays as planned.
import ./comparisons { Operator }
import ./findings { Findings, Survey }
import ./plan { Field }
import ./rehearsal { Rehearsal }

// A comparison between two different fields.
pub data Link { left: Text, operator: Operator, right: Text }

pub Link is Shown {
  fn text(self) -> Text { "{@left} {@operator.symbol} {@right}" }
}

pub fn Link.other_than(self, column: Str) -> Text {
  if @left == column { @right } else { @left }
}

// A line whose comparison gives `answer` at this stage of the plan, though its originals don't.
pub data Turn { line: Size, stage: Int, answer: Bool }

pub data Warning { link: Link, turn: Turn }

// One side of a comparison. `start` is the position in its chain of the plan's first stage.
data Side { rehearsal: read Rehearsal, start: Size }

// Returns one warning for each such comparison, in the plan's order.
pub fn find(subject: Findings, survey: Survey) -> List<Warning> {
  :recommended(chosen) = subject.advice.choice else return []
  column = subject.field.column
  links = links_of(column, survey.needed)
  if links.is_empty() { return [] }

  rerun = subject.rehearsal.rerun(chosen.chain)
  revised = Side { rehearsal: rerun, start: chosen.start }
  stages = subject.field.formats.size
  var warnings = List<Warning>()
  for link in links {
    planned = Side { rehearsal: survey.rehearsal_of(link.other_than(column)), start: 0 }
    (left, right) = if link.left == column { (revised, planned) } else { (planned, revised) }
    if first_turn(link.operator, left, right, stages, survey.fixed) is some(turn) {
      warnings.push(Warning { link, turn })
    }
  }

  warnings
}

// The comparisons between this column and another, with it on either side.
fn links_of(column: Str, fields: [Field]) -> List<Link> {
  var links = List<Link>()
  for field in fields {
    for comparison in field.comparisons {
      if comparison.operand is :column(right) and (field.column == column) != (right == column) {
        links.push(Link { left: field.column, operator: comparison.operator, right })
      }
    }
  }

  links
}

// The first line that gets the opposite answer at one of the plan's stages that isn't fixed, and
// the first such stage.
fn first_turn(operator: Operator, left: Side, right: Side, stages: Size, fixed: [Int]) -> Turn? {
  require left.rehearsal.is_in_line_order(), right.rehearsal.is_in_line_order()

  for journey in left.rehearsal.journeys {
    row = right.rehearsal.row_on(journey.sample.line) else continue
    partner = right.rehearsal.journeys[row]
    answer = not operator.original_answer(journey, partner)
    for stage in 0..stages {
      now = operator.answer(journey.held[left.start + stage], partner.held[right.start + stage])
      if now == answer and not fixed.has(stage) {
        return Turn { line: journey.sample.line, stage, answer }
      }
    }
  }

  none
}
