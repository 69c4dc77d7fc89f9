// Gathers all that there is to report about a plan's named fields.
import ./advice { Advice }
import ./answers { Originals }
import ./collisions { Collision }
import ./comparisons { Comparison }
import ./excerpt { Excerpt, excerpt_of }
import ./journey { Sample }
import ./plan { Field, Plan }
import ./planned { Planned }
import ./rehearsal { Rehearsal }
import ./reversals { Lapse, Reversal, Side, Track, Trial }
import ./room
import ./selection { Selection, tries_offers }
import ./spelling { Loss, keeps_spelling }
import ./warnings { Warning }

// The findings for each named field, and how many fields were left out.
pub type Survey { pub readonly fields: List<Findings>, pub readonly left_out: Size }

pub type Findings {
  pub readonly field: Field,
  pub readonly rehearsal: Frozen<Rehearsal>,
  pub readonly collisions: List<Collision>,
  pub readonly losses: List<Loss>,
  pub readonly comparisons: List<Compared>,
  pub readonly cramped_stages: List<Int>,
  pub readonly advice: Advice,
  pub readonly warnings: List<Warning>,
}
  // The verdict can go by the losses that were gathered.
  claim @losses.is_empty() == every journey in @rehearsal.journeys {
    not @field.identifier or not journey.is_preserved() or keeps_spelling(journey)
  }

// How a comparison fares on the planned chains. `other` is the field on its right, if there is one.
// Only the rows to be listed are kept, since each of many comparisons may affect every row.
pub data Compared {
  comparison: Comparison,
  other: Frozen<Rehearsal>?,
  reversals: Excerpt<Reversal>,
  lapses: Excerpt<Lapse>,
}

pub fn Compared.never_changes(self) -> Bool {
  claim result == (@reversals.count + @lapses.count == 0)

  @reversals.count == 0 and @lapses.count == 0
}

pub fn Findings.has_passed(self) -> Bool {
  claim result
    == (@collisions.is_empty() and every journey in @rehearsal.journeys {
      journey.is_preserved() and (not @field.identifier or keeps_spelling(journey))
    })

  @rehearsal.preserves_all() and @collisions.is_empty() and @losses.is_empty()
}

// `columns` has the samples of each of the fields that the selection needs.
pub fn gather(
  plan: Plan,
  selection: Selection,
  columns: [List<Sample>],
  max_examples: Size,
) -> Survey {
  require columns.size == selection.needed.size

  // Each named field is rehearsed with its own formats, on all of its own values.
  claim result.fields.size == selection.named.size and result.left_out == selection.left_out
  claim every index, found in result.fields {
    at = selection.named[index]
    found.field == selection.needed[at]
      and found.rehearsal.chain == found.field.formats
      and found.rehearsal.journeys.size == columns[at].size
      and every row, journey in found.rehearsal.journeys { journey.sample == columns[at][row] }
  }

  // Its findings are about those same values, and those of every other field that was read.
  claim any Planned.rehearse(fields, samples) returned rehearsed {
    fields == selection.needed and samples == columns and every index, found in result.fields {
      Findings.of(selection.named[index], plan, rehearsed, columns, max_examples) returned found
    }
  }

  claim every found in result.fields {
    if found.advice.choice is :recommended(_) { tries_offers(plan, found.field) }
  }

  planned = Planned.rehearse(selection.needed, columns)
  var gathered = List<Findings>()
  for at in selection.named {
    gathered.push(Findings.of(at, plan, planned, columns, max_examples))
  }

  Survey { fields: gathered, left_out: selection.left_out }
}

// `at` is the field's position among those that were read, whose samples are in `columns`.
fn Findings.of(
  at: Int,
  plan: Plan,
  planned: Planned,
  columns: [List<Sample>],
  max_examples: Size,
) -> Findings {
  require 0 <= at < planned.fields.size, columns.size == planned.fields.size
  claim result.field == planned.fields[at] and result.rehearsal == planned.rehearsals[at]

  // An identifier is searched for collisions and lost spellings, and no other field has any.
  claim if result.field.identifier {
    result.collisions == collisions.find(result.rehearsal)
      and result.losses == spelling.find_losses(result.rehearsal)
  } else {
    result.collisions.is_empty() and result.losses.is_empty()
  }

  // Each of its comparisons is tried.
  claim result.comparisons.size == result.field.comparisons.size
  claim every index, compared in result.comparisons {
    Compared.of(
      result.rehearsal,
      result.field.comparisons[index],
      planned,
      max_examples,
    ) returned compared
  }

  claim result.cramped_stages
    == room.cramped_stages(result.field.formats, columns[at], result.field.headroom)

  // Its advice is about its own values, and all of the plan's offers and fixed stages.
  claim any Advice.find(values, subject, offers, fixed_stages, others) returned given {
    given == result.advice
      and values == columns[at]
      and subject == result.field
      and offers == plan.offers_for(columns[at])
      and fixed_stages == plan.fixed_stages()
      and others.fields == planned.fields
      and others.columns == columns
  }

  claim if result.advice.choice is :recommended(_) { tries_offers(plan, result.field) }

  // Its warnings are about that advice.
  claim any warnings.find(subject, values, choice, others, fixed_stages) returned given {
    given == result.warnings
      and subject == result.field
      and values == result.rehearsal.value
      and choice == result.advice.choice
      and others == planned
      and fixed_stages == plan.fixed_stages()
  }

  field = planned.fields[at]
  samples = columns[at]
  rehearsal = planned.rehearsals[at]
  fixed = plan.fixed_stages()
  originals = Originals { fields: planned.fields, columns }
  advice = Advice.find(samples, field, plan.offers_for(samples), fixed, originals)
  Findings {
    field,
    rehearsal,
    collisions: if field.identifier { collisions.find(rehearsal) } else { [] },
    losses: if field.identifier { spelling.find_losses(rehearsal) } else { [] },
    comparisons: field.comparisons.map(each => Compared.of(rehearsal, each, planned, max_examples)),
    cramped_stages: room.cramped_stages(field.formats, samples, field.headroom),
    warnings: warnings.find(field, rehearsal, advice.choice, planned, fixed),
    advice,
  }
}

fn Compared.of(
  left: Rehearsal,
  comparison: Comparison,
  planned: Planned,
  max_examples: Size,
) -> Compared {
  claim result.comparison == comparison
  claim result.other == match comparison.operand {
    :threshold(_) => none
    :column(name) => some(planned.rehearsal_of(name))
  }

  // It's tried at every stage, against its threshold or the other field's planned chain.
  claim any Trial.outcome(trial) returned found {
    result.reversals == excerpt_of(found.reversals, max_examples)
      and result.lapses == excerpt_of(found.lapses, max_examples)
      and trial.left == Track { rehearsal: left }
      and trial.operator == comparison.operator
      and trial.stages == left.chain.size
      and trial.right == match comparison.operand {
        :threshold(numeral) => :threshold(:verbatim(numeral))
        :column(name) => :field(Track { rehearsal: planned.rehearsal_of(name) })
      }
  }

  (right, other): (Side, Frozen<Rehearsal>?) = match comparison.operand {
    :threshold(numeral) => (:threshold(:verbatim(numeral)), none)
    :column(name) => {
      rehearsal = planned.rehearsal_of(name)
      (:field(Track { rehearsal }), rehearsal)
    }
  }

  outcome = Trial.of(left, comparison.operator, right).outcome()
  Compared {
    comparison,
    other,
    reversals: excerpt_of(outcome.reversals, max_examples),
    lapses: excerpt_of(outcome.lapses, max_examples),
  }
}
