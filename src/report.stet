// Words the findings for a person to read.
import printf
import ./collisions { Collision }
import ./comparisons { Comparison, Flip }
import ./findings { Findings }
import ./journey { Chain, Journey }
import ./rehearsal { Rehearsal }

// A double's exact value can run to hundreds of digits, of which this many show its error.
const shown_digits = 24

type Report { stages: [Text], fields: [Findings], max_examples: Size, text: Text = "" }

// Lists up to `max_examples` values under each finding.
pub fn render(stages: [Text], fields: [Findings], max_examples: Size) -> Text {
  var report = Report { stages, fields, max_examples }
  for findings in fields { report.add_field(findings) }

  failed = fields.filter_map(each => if each.has_passed() { none } else { each.field.column })
  report.add_line(0, if failed.is_empty() { "PASSED" } else { "FAILED: {failed.join(", ")}" })
  report.text
}

fn Report.add_line(edit self, depth: Size, line: Str) {
  @text.add("{"  ".repeat(depth)}{printf.replace_control_chars(line)}\n")
}

fn Report.add_examples<T>(edit self, items: [T], describe: fn(T) -> Text) {
  for item in items.first_items(@max_examples) { @add_line(2, describe(item)) }
  if items.size > @max_examples {
    @add_line(2, "and {(items.size - @max_examples).with_commas()} more")
  }
}

fn Report.add_field(edit self, findings: Findings) {
  rehearsal = findings.rehearsal
  @add_line(0, "{findings.field.column}: {describe_chain(rehearsal.chain)}")
  if rehearsal.journeys.is_empty() {
    @add_line(1, "no values to rehearse")
  } else {
    @add_damage(rehearsal)
    if findings.field.identifier { @add_collisions(rehearsal, findings.collisions) }
    for comparison in findings.field.comparisons { @add_comparison(findings, comparison) }
    @add_advice(findings)
  }

  @add_line(0, "")
}

fn Report.add_damage(edit self, rehearsal: Rehearsal) {
  journeys = rehearsal.journeys
  preserved = journeys.count(journey => journey.is_preserved())
  @add_line(1, "{preserved.with_commas()} of {values(journeys.size)} preserved")

  var damaged_at = List.filled(@stages.size, List<Int>())
  for at, journey in journeys {
    if journey.damaging_stage() is some(stage) { damaged_at[stage].push(at) }
  }

  for stage, damaged in damaged_at {
    if damaged.is_empty() { continue }
    @add_line(1, "{values(damaged.size)} first damaged at {@stage_label(rehearsal, stage)}:")
    @add_examples(damaged, at => located_trail(journeys[at]))
  }
}

// Collisions are never cut short, whatever `max_examples` is.
fn Report.add_collisions(edit self, rehearsal: Rehearsal, found: [Collision]) {
  if found.is_empty() { @add_line(1, "no identifiers collide") }
  for collision in found {
    samples = collision.members.map(at => rehearsal.journeys[at].sample)
    identifiers = samples.group_by(sample => sample.original.text)
    shared = held_at(rehearsal.journeys[collision.members[0]], collision.stage)
    place = @stage_label(rehearsal, collision.stage)
    @add_line(1, "{identifiers.size.with_commas()} identifiers become {shared} at {place}:")
    for text, rows in identifiers {
      repeats = if rows.size > 1 { " (in {rows.size.with_commas()} rows)" } else { "" }
      @add_line(2, "line {rows[0].line}: {text}{repeats}")
    }
  }
}

fn Report.add_comparison(edit self, subject: Findings, comparison: Comparison) {
  (stages, fields) = (@stages, @fields)
  crossings = subject.crossings(comparison, fields)
  outcome = if crossings.is_empty() {
    "never changes its answer"
  } else {
    "changes its answer for {crossings.size.with_noun("row", "rows")}:"
  }

  @add_line(1, "{subject.field.column} {comparison} {outcome}")
  @add_examples(crossings, crossing => {
    journey = subject.rehearsal.journeys[crossing.row]
    var line =
      "line {journey.sample.line}: {describe_flip(crossing.flip, stages)}: {trail(journey)}"
    if comparison.operand is :column(name) and crossing.other_row is some(row) {
      line += ", against {trail(findings.of_column(fields, name).rehearsal.journeys[row])}"
    }

    line
  })
}

fn describe_flip(flip: Flip, stages: [Text]) -> Text {
  ending = if flip.is_restored { ", but ends {flip.was}" } else { "" }
  "turns {not flip.was} at {stages[flip.stage]}{ending}"
}

fn Report.add_advice(edit self, findings: Findings) {
  choice = match findings.advice.recommended {
    some(offer) =>
      "{offer} (rehearsed as {describe_chain(offer.applied_to(findings.field.formats))})"
    none => "none of those offered"
  }

  @add_line(1, "narrowest format: {choice}")
  for refusal in findings.advice.refusals {
    reason = match refusal.obstacle {
      :damaged(journey) => "damages {located_trail(journey)}"
      :collision => "makes identifiers collide"
    }

    @add_line(2, "with {refusal.offer}, the chain {reason}")
  }
}

fn Report.stage_label(self, rehearsal: Rehearsal, stage: Int) -> Text {
  "{@stages[stage]} ({rehearsal.chain[stage]})"
}

fn values(count: Int) -> Text { count.with_noun("value", "values") }

fn describe_chain(chain: Chain) -> Text { chain.map(format => "{format}").join(" -> ") }

fn located_trail(journey: Journey) -> Text { "line {journey.sample.line}: {trail(journey)}" }

fn trail(journey: Journey) -> Text {
  steps = List.filled_by(journey.held.size, stage => held_at(journey, stage))
  "{journey.sample.original.text} -> {steps.join(" -> ")}"
}

fn held_at(journey: Journey, stage: Int) -> Text {
  value = journey.held[stage]
  :finite(number) = value else return "{value}"
  number.abbreviated(max(shown_digits, journey.sample.original.number.significant_digits()))
}
