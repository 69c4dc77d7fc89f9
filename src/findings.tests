import ./comparisons { Operator }
import ./helpers { FieldSource, chain_of, field_of, plan_of, samples_of }
import ./journey { Chain }

// There are few of these, so that they often tie. A float holds 0.1 too high, and 0.7 too low.
table Cell     | text: Str {
  empty        | "-"
  tenth        | "0.1"
  half         | "0.5"
  seven_tenths | "0.70"
  three        | "3"
}

type Name = a | b
type Right = number(Cell) | field(Name)
data Question { left: Name, operator: Operator, right: Right }

// Two fields, a and b, and their comparisons.
data Case { rows: [(Cell, Cell); 3], questions: [Question; 2] }

fn Case.field_source(self, name: Name, formats: Str) -> FieldSource {
  comparisons = @questions.filter(each => each.left == name).map(each => {
    right = match each.right {
      :number(cell) => if cell is :empty { "0" } else { cell.text }
      :field(other) => other.name
    }

    "{each.operator.symbol} {right}"
  })

  field_of(name.name, formats, comparisons: comparisons)
}

// Plans this chain for one field, and the format `rest` at every stage for the other. The stages
// are named 0, 1 and so on.
fn Case.survey(self, subject: Name, chain: Chain, rest: Str, fixed: Str = "") -> Survey {
  stages = List.filled_by(chain.size, stage => "{stage}").join(" ")
  (own, other) = (chain.map(format => "{format}").join(" "), "{rest} ".repeat(chain.size))
  fields = Name.all.map(name => @field_source(name, if name == subject { own } else { other }))
  source = plan_of(stages, fields, fixed, offered: ["int8", "float", "double %g", "text"])
  columns = [@rows.map(row => row.0.text), @rows.map(row => row.1.text)]
  migration = Plan.parse(source)
  samples = columns.map(cells => samples_of(cells.join(" ")))
  gather(migration, Selection.of(migration, []), samples, max_examples: 5)
}

// Whether a second run finds nothing wrong, once the offer has been written into the plan.
fn Case.works_with(self, subject: Name, chain: Chain) -> Bool {
  survey = @survey(subject, chain, "text")
  survey.fields.all(found => {
    found.has_passed() and found.comparisons.all(each => each.never_changes())
  })
}

test "a recommended format works when it's planned, and a refused one doesn't" (drawn: Case) {
  planned = chain_of(each("double %.2f", "%.2f", "exact double %.2f"))
  for subject in Name.all {
    advice = drawn.survey(subject, planned, "int8").fields[Int(subject)].advice
    if advice.choice is :recommended(chosen) { expect drawn.works_with(subject, chosen.chain) }

    for refusal in advice.refusals {
      expect not drawn.works_with(subject, refusal.candidate.chain)
    }
  }
}

test "a fixed stage's changed answer is still reported, for the field on either side" {
  cell = Cell.seven_tenths
  asked = Question { left: :a, operator: :equal, right: :field(:b) }
  tied = Case { rows: [(cell, cell); 3], questions: [asked; 2] }
  subject = each(Name.all)
  survey = tied.survey(subject, chain_of("float %g double %g"), "text", fixed: "0")
  reversals = survey.fields[0].comparisons[0].reversals
  expect reversals.examples.map(each => each.stage) == [0, 0, 0]
  expect survey.fields[Int(subject)].advice.choice is :recommended(chosen) and "{chosen}" == "text"
}
