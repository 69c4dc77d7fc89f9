// Words the findings for a person to read.
import printf
import ./advice { Choice }
import ./answers { Culprit }
import ./collisions { Collision }
import ./excerpt { Excerpt }
import ./findings { Compared, Findings, Survey }
import ./journey { Chain, Journey, Sample }
import ./offer
import ./rehearsal { Rehearsal }
import ./reversals { Lapse, Reversal, Row }
import ./spelling { Loss, Quirk }
import ./warnings { Warning }

// A double's exact value can run to hundreds of digits, of which this many show its error.
const shown_digits = 24

type Report { stages: [Text], max_examples: Size, text: Text = "" }
  // A line that has been added stays, so the claims below only have to say which ones are added.
  claim every method {
    @text.starts_with(old @text) and @stages == old @stages and @max_examples == old @max_examples
  }

// Lists up to `max_examples` values under each finding.
pub fn render(stages: [Text], survey: Survey, max_examples: Size) -> Text {
  // With no values, every field would pass without showing anything.
  proved require survey.fields.any(each => not each.rehearsal.journeys.is_empty())
  claim every findings in survey.fields { Report.add_field(_, findings) called }

  claim if survey.left_out > 0 {
    Report.add_line(_, 0, describe_left_out(survey.left_out)) called
  }

  // The last line says PASSED just when every named field has passed.
  claim any Report.add_line(report, _, line) returned _ {
    result == report.text and (line == "PASSED") == survey.fields.all(each => each.has_passed())
  }

  var report = Report { stages, max_examples }
  for findings in survey.fields { report.add_field(findings) }

  if survey.left_out > 0 { report.add_line(0, describe_left_out(survey.left_out)) }

  failed =
    survey.fields.filter_map(each => if each.has_passed() { none } else { each.field.column })
  report.add_line(0, if failed.is_empty() { "PASSED" } else { "FAILED: {failed.join(", ")}" })
  report.text
}

fn describe_left_out(count: Int) -> Text { "{count.with_noun("field", "fields")} left out" }

fn Report.add_line(edit self, depth: Size, line: Str) {
  claim @text == "{old @text}{"  ".repeat(depth)}{printf.replace_control_chars(line)}\n"

  @text.add("  ".repeat(depth))
  @text.add(printf.replace_control_chars(line))
  @text.push('\n')
}

fn Report.add_examples<T>(edit self, items: [T], describe: fn(T) -> Text) {
  @add_excerpt(items.first_items(@max_examples), items.size, describe)
}

// Lists the first few of `count` items.
fn Report.add_excerpt<T>(edit self, examples: [T], count: Size, describe: fn(T) -> Text) {
  for item in examples { @add_line(2, describe(item)) }
  if count > examples.size {
    @add_line(2, "and {(count - examples.size).with_commas()} more")
  }
}

fn Report.add_field(edit self, findings: Findings) {
  // If the field has any values, no kind of finding is left out.
  claim if not findings.rehearsal.journeys.is_empty() {
    Report.add_damage(_, findings.rehearsal) called
      and (not findings.field.identifier
        or Report.add_collisions(_, findings.rehearsal, findings.collisions) called)
      and Report.add_room(_, findings) called
      and Report.add_advice(_, findings) called
      and Report.add_losses(_, findings) called
      and Report.add_comparisons(_, findings) called
  }

  rehearsal = findings.rehearsal
  @add_line(0, "{findings.field.column}: {describe_chain(rehearsal.chain)}")
  if rehearsal.journeys.is_empty() {
    @add_line(1, "no values to rehearse")
  } else {
    @add_damage(rehearsal)
    if findings.field.identifier { @add_collisions(rehearsal, findings.collisions) }
    @add_losses(findings)
    @add_comparisons(findings)
    @add_room(findings)
    @add_advice(findings)
  }

  @add_line(0, "")
}

fn Report.add_damage(edit self, rehearsal: Rehearsal) {
  // Only the preserved values are counted as such, and each of the others is under its stage.
  spec count = rehearsal.journeys.count(journey => journey.is_preserved())
  claim Report.add_line(_, 1, describe_preserved(count, rehearsal.journeys.size)) called
  claim any Rehearsal.damaged_by_stage(given) returned groups {
    given == rehearsal and every damaged in groups {
      damaged.is_empty() or Report.add_examples<Int>(_, damaged) called
    }
  }

  journeys = rehearsal.journeys
  preserved = journeys.count(journey => journey.is_preserved())
  @add_line(1, describe_preserved(preserved, journeys.size))

  damaged_at = rehearsal.damaged_by_stage()
  for stage, damaged in damaged_at {
    invariant every done in 0..stage {
      damaged_at[done].is_empty() or Report.add_examples<Int>(_, damaged_at[done]) called
    }

    if damaged.is_empty() { continue }
    @add_line(1, "{values(damaged.size)} first damaged at {@stage_label(rehearsal, stage)}:")
    @add_examples(damaged, at => located_trail(journeys[at]))
  }
}

fn describe_preserved(preserved: Int, total: Int) -> Text {
  "{preserved.with_commas()} of {values(total)} preserved"
}

// Collisions are never cut short, whatever `max_examples` is.
fn Report.add_collisions(edit self, rehearsal: Rehearsal, found: [Collision]) {
  claim every collision in found { Report.add_collision(_, rehearsal, collision) called }

  if found.is_empty() { @add_line(1, "no identifiers collide") }
  for collision in found { @add_collision(rehearsal, collision) }
}

fn Report.add_collision(edit self, rehearsal: Rehearsal, collision: Collision) {
  // Every member's spelling is listed.
  claim every at in collision.members {
    rehearsal.journeys.get(at) is some(member)
      and Report.add_identifier(_, member.sample.original.text) called
  }

  samples = collision.members.map(at => rehearsal.journeys[at].sample)
  identifiers = samples.group_by(sample => sample.original.text)
  shared = held_at(rehearsal.journeys[collision.members[0]], collision.stage)
  place = @stage_label(rehearsal, collision.stage)
  @add_line(1, "{identifiers.size.with_commas()} identifiers become {shared} at {place}:")
  for text, rows in identifiers { @add_identifier(text, rows) }
}

fn Report.add_identifier(edit self, text: Str, rows: [Sample]) {
  repeats = if rows.size > 1 { " (in {rows.size.with_commas()} rows)" } else { "" }
  @add_line(2, "line {rows[0].line}: {text}{repeats}")
}

fn Report.add_losses(edit self, findings: Findings) {
  claim every loss in findings.losses { Report.add_loss(_, findings.rehearsal, loss) called }

  for loss in findings.losses { @add_loss(findings.rehearsal, loss) }
}

fn Report.add_loss(edit self, rehearsal: Rehearsal, loss: Loss) {
  claim Report.add_examples<Int>(_, loss.rows) called

  place = @stage_label(rehearsal, loss.stage)
  rows = loss.rows.size.with_noun("row", "rows")
  @add_line(1, "{describe_quirk(loss.quirk)} lost at {place} in {rows}:")
  @add_examples(loss.rows, at => located_trail(rehearsal.journeys[at]))
}

table describe_quirk(quirk: Quirk) -> Str {
  :leading_zeros => "leading zeros"
  :fragile       => "spelling"
}

table describe_respelling(quirk: Quirk) -> Str {
  :leading_zeros => "drops leading zeros on"
  :fragile       => "respells"
}

fn Report.add_comparisons(edit self, findings: Findings) {
  claim every compared in findings.comparisons {
    Report.add_comparison(_, findings, compared) called
  }

  for compared in findings.comparisons { @add_comparison(findings, compared) }
}

fn Report.add_comparison(edit self, subject: Findings, compared: Compared) {
  // The all-clear needs there to be no rows of either kind.
  claim (Report.add_all_clear called) == compared.never_changes()

  // Every row that was found is counted, and the first few are listed.
  claim Report.add_rows<Reversal>(
    _,
    describe_effect(subject, compared, "changes"),
    compared.reversals,
  ) called
  claim Report.add_rows<Lapse>(
    _,
    describe_effect(subject, compared, "loses"),
    compared.lapses,
  ) called

  stages = @stages
  if compared.never_changes() { @add_all_clear(subject, compared) }
  @add_rows(describe_effect(subject, compared, "changes"), compared.reversals, each => {
    describe_row(each.row, describe_reversal(each, stages), subject, compared)
  })

  @add_rows(describe_effect(subject, compared, "loses"), compared.lapses, each => {
    describe_row(each.row, "no answer at {stages[each.stage]}", subject, compared)
  })
}

fn Report.add_all_clear(edit self, subject: Findings, compared: Compared) {
  claim Report.add_line(_, 1, describe_effect(subject, compared, "never changes")) called

  @add_line(1, describe_effect(subject, compared, "never changes"))
}

fn describe_effect(subject: Findings, compared: Compared, verb: Str) -> Text {
  "{subject.field.column} {compared.comparison} {verb} its answer"
}

fn Report.add_rows<T>(edit self, finding: Str, rows: Excerpt<T>, describe: fn(T) -> Text) {
  claim rows.count == 0
    or (Report.add_line(_, 1, describe_rows(finding, rows.count)) called
      and Report.add_excerpt<T>(_, rows.examples, rows.count) called)

  if rows.count == 0 { return }
  @add_line(1, describe_rows(finding, rows.count))
  @add_excerpt(rows.examples, rows.count, describe)
}

fn describe_rows(finding: Str, count: Int) -> Text {
  "{finding} for {count.with_noun("row", "rows")}:"
}

fn describe_row(row: Row, event: Str, subject: Findings, compared: Compared) -> Text {
  var line = "line {row.line}: {event}: {trail(subject.rehearsal.journeys[row.left])}"
  if compared.other is some(other) and row.right is some(at) {
    line += ", against {trail(other.journeys[at])}"
  }

  line
}

fn describe_reversal(reversal: Reversal, stages: [Text]) -> Text {
  ending = if reversal.is_restored { ", but ends {reversal.was}" } else { "" }
  "turns {not reversal.was} at {stages[reversal.stage]}{ending}"
}

fn Report.add_room(edit self, findings: Findings) {
  claim if findings.field.headroom is some(headroom) {
    every stage in findings.cramped_stages {
      Report.add_cramped_stage(_, findings.rehearsal, stage, headroom) called
    }
  }

  headroom = findings.field.headroom else return
  for stage in findings.cramped_stages { @add_cramped_stage(findings.rehearsal, stage, headroom) }
}

fn Report.add_cramped_stage(edit self, rehearsal: Rehearsal, stage: Int, headroom: Int) {
  @add_line(1, "{no_room_for(headroom)} at {@stage_label(rehearsal, stage)}")
}

fn Report.add_advice(edit self, findings: Findings) {
  claim Report.add_line(_, 1, describe_choice(findings.advice.choice)) called
  claim Report.add_warnings(_, findings) called

  @add_line(1, describe_choice(findings.advice.choice))
  @add_warnings(findings)
  for refusal in findings.advice.refusals {
    reason = match refusal.obstacle {
      :too_many_digits => "the type needs more than {offer.max_sized_digits} digits"
      :damaged(journey) => "the chain damages {located_trail(journey)}"
      :collision => "the chain makes identifiers collide"
      :lost_spelling(quirk, journey) =>
        "the chain {describe_respelling(quirk)} {located_trail(journey)}"
      :changed_answer(Culprit { journey, left, comparison }) =>
        "the chain changes {left} {comparison} on {located_trail(journey)}"
      :no_room(headroom) => "the type has {no_room_for(headroom)}"
    }

    @add_line(2, "with {refusal.candidate}, {reason}")
  }
}

// Warnings are never cut short either.
fn Report.add_warnings(edit self, findings: Findings) {
  claim every warning in findings.warnings {
    Report.add_warning(_, findings.field.column, warning) called
  }

  for warning in findings.warnings { @add_warning(findings.field.column, warning) }
}

fn Report.add_warning(edit self, column: Str, warning: Warning) {
  Warning { link, reversal } = warning
  outcome = "turns {not reversal.was} at {@stages[reversal.stage]} on line {reversal.row.line}"
  @add_line(2, "but with {link.other_than(column)} as planned, {link} {outcome}")
}

fn describe_choice(choice: Choice) -> Text {
  outcome = match choice {
    :recommended(chosen) => "{chosen} (rehearsed as {describe_chain(chosen.chain)})"
    :none_offered => "none of those offered"
    :no_open_storage => "no storage type can change"
  }

  "narrowest format: {outcome}"
}

fn Report.stage_label(self, rehearsal: Rehearsal, stage: Int) -> Text {
  "{@stages[stage]} ({rehearsal.chain[stage]})"
}

fn no_room_for(headroom: Int) -> Text {
  "no room for {headroom.with_noun("more digit", "more digits")}"
}

fn values(count: Int) -> Text { count.with_noun("value", "values") }

fn describe_chain(chain: Chain) -> Text { chain.map(format => "{format}").join(" -> ") }

fn located_trail(journey: Journey) -> Text { "line {journey.sample.line}: {trail(journey)}" }

fn trail(journey: Journey) -> Text {
  steps = List.filled_by(journey.held.size, stage => held_at(journey, stage))
  "{journey.sample.original.text} -> {steps.join(" -> ")}"
}

fn held_at(journey: Journey, stage: Int) -> Text {
  value = journey.held[stage]
  :finite(number) = value else return "{value}"
  number.abbreviated(max(shown_digits, journey.sample.original.number.significant_digits()))
}
