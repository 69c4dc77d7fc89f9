// Words the findings for a person to read.
import printf
import ./findings { Findings }
import ./journey { Journey }
import ./rehearsal { Rehearsal }

// A double's exact value can run to hundreds of digits, of which this many show its error.
const shown_digits = 24

type Report { stages: [Text], max_examples: Size, text: Text = "" }

// Lists up to `max_examples` values under each finding.
pub fn render(stages: [Text], fields: [Findings], max_examples: Size) -> Text {
  var report = Report { stages, max_examples }
  for findings in fields { report.add_field(findings) }

  failed =
    fields.filter_map(each => if each.rehearsal.has_passed() { none } else { each.field.column })
  report.add_line(0, if failed.is_empty() { "PASSED" } else { "FAILED: {failed.join(", ")}" })
  report.text
}

fn Report.add_line(edit self, depth: Size, line: Str) {
  @text.add("{"  ".repeat(depth)}{printf.replace_control_chars(line)}\n")
}

fn Report.add_examples<T>(edit self, items: [T], describe: fn(T) -> Text) {
  for item in items.first_items(@max_examples) { @add_line(2, describe(item)) }
  if items.size > @max_examples { @add_line(2, "and {items.size - @max_examples} more") }
}

fn Report.add_field(edit self, findings: Findings) {
  rehearsal = findings.rehearsal
  @add_line(0, "{findings.field.column}: {rehearsal.chain.map(format => "{format}").join(" -> ")}")
  if rehearsal.journeys.is_empty() {
    @add_line(1, "no values to rehearse")
  } else {
    @add_damage(rehearsal)
  }

  @add_line(0, "")
}

fn Report.add_damage(edit self, rehearsal: Rehearsal) {
  journeys = rehearsal.journeys
  preserved = journeys.count(journey => journey.is_preserved())
  @add_line(1, "{preserved} of {values(journeys.size)} preserved")

  var damaged_at = List.filled(@stages.size, List<Int>())
  for at, journey in journeys {
    if journey.damaging_stage() is some(stage) { damaged_at[stage].push(at) }
  }

  for stage, damaged in damaged_at {
    if damaged.is_empty() { continue }
    @add_line(
      1,
      "{values(damaged.size)} first damaged at {@stages[stage]} ({rehearsal.chain[stage]}):",
    )
    @add_examples(damaged, at => trail(journeys[at]))
  }
}

fn values(count: Int) -> Text { count.with_noun("value", "values") }

fn trail(journey: Journey) -> Text {
  steps = List.filled_by(journey.held.size, stage => held_at(journey, stage))
  "line {journey.sample.line}: {journey.sample.original.text} -> {steps.join(" -> ")}"
}

fn held_at(journey: Journey, stage: Int) -> Text {
  value = journey.held[stage]
  :finite(number) = value else return "{value}"
  number.abbreviated(max(shown_digits, journey.sample.original.number.significant_digits()))
}
