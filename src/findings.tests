import ./helpers { chain_of, samples_of }
import ./journey { Chain }

// There are few of these, so that they often tie. A float holds 0.1 too high, and 0.7 too low.
table Cell     | text: Str {
  empty        | "-"
  tenth        | "0.1"
  half         | "0.5"
  seven_tenths | "0.70"
  three        | "3"
}

type Name = a | b
type Right = number(Cell) | field(Name)
data Question { left: Name, operator: Operator, right: Right }

// Two fields, a and b, and their comparisons.
data Case { rows: [(Cell, Cell); 3], questions: [Question; 2] }

fn Case.field_source(self, name: Name, chain: Chain) -> Text {
  comparisons = @questions.filter(each => each.left == name).map(each => {
    right = match each.right {
      :number(cell) => if cell is :empty { "0" } else { cell.text }
      :field(other) => other.name
    }

    "\"{each.operator.symbol} {right}\""
  })

  formats = chain.map(format => "\"{format}\"")
  "\{\"column\": \"{name}\", \"formats\": [{formats.join(", ")}], "
    + "\"comparisons\": [{comparisons.join(", ")}]}"
}

// Plans this chain for one field, and the format `rest` at every stage for the other.
fn Case.survey(self, subject: Name, chain: Chain, rest: Str, fixed: [Int] = []) -> Survey {
  stages = List.filled_by(chain.size, stage => "\"{stage}\"").join(", ")
  other_chain = chain_of("{rest} ".repeat(chain.size))
  fields =
    Name.all.map(name => @field_source(name, if name == subject { chain } else { other_chain }))
  offered = `"int8", "float", "double %g", "text"`
  names = fixed.map(stage => "\"{stage}\"").join(", ")
  source = "\{\"stages\": [{stages}], \"fixed\": [{names}], "
    + "\"fields\": [{fields.join(", ")}], \"offered\": [{offered}]}"
  columns = [@rows.map(row => row.0.text), @rows.map(row => row.1.text)]
  migration = Plan.parse(source)
  gather(migration, Selection.of(migration, []), columns.map(cells => samples_of(cells.join(" "))))
}

// Whether a second run finds nothing wrong, once the offer has been written into the plan.
fn Case.works_with(self, subject: Name, chain: Chain) -> Bool {
  survey = @survey(subject, chain, "text")
  survey.fields.all(found => {
    found.has_passed()
      and found.field.comparisons.all(each => found.outcome(each, survey).is_empty())
  })
}

test "a recommended format works when it's planned, and a refused one doesn't" (drawn: Case) {
  planned = chain_of(each("double %.2f", "%.2f", "exact double %.2f"))
  for subject in Name.all {
    advice = drawn.survey(subject, planned, "int8").fields[Int(subject)].advice
    if advice.choice is :recommended(chosen) { expect drawn.works_with(subject, chosen.chain) }

    for refusal in advice.refusals {
      expect not drawn.works_with(subject, refusal.candidate.chain)
    }
  }
}

test "a fixed stage's changed answer is still reported, for the field on either side" {
  cell = Cell.seven_tenths
  asked = Question { left: :a, operator: :equal, right: :field(:b) }
  tied = Case { rows: [(cell, cell); 3], questions: [asked; 2] }
  subject = each(Name.all)
  survey = tied.survey(subject, chain_of("float %g double %g"), "text", [0])
  outcome = survey.fields[0].outcome(survey.fields[0].field.comparisons[0], survey)
  expect outcome.crossings.map(each => each.flip.stage) == [0, 0, 0]
  expect survey.fields[Int(subject)].advice.choice is :recommended(chosen) and "{chosen}" == "text"
}
