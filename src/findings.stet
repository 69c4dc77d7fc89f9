// Rehearses a plan's named fields, and gathers what there is to report about each.
import ./advice { Advice }
import ./answers { Originals }
import ./collisions { Collision }
import ./comparisons { Comparison }
import ./journey { Sample }
import ./plan { Field, Plan }
import ./planned { Planned }
import ./rehearsal { Rehearsal }
import ./reversals { Outcome, Side, Track, Trial }
import ./room
import ./selection { Selection, tries_offers }
import ./spelling { Loss, Quirk }

pub type Findings {
  pub readonly field: Field,
  pub readonly rehearsal: Frozen<Rehearsal>,
  pub readonly collisions: List<Collision>,
  pub readonly cramped_stages: List<Int>,
  pub readonly advice: Advice,
}

pub fn Findings.has_passed(self) -> Bool {
  claim result
    == (@collisions.is_empty() and every journey in @rehearsal.journeys {
      journey.is_preserved() and (not @field.identifier or spelling.keeps_spelling(journey))
    })

  @rehearsal.preserves_all()
    and @collisions.is_empty()
    and Quirk.all.all(quirk => @loss_of(quirk) is none)
}

pub fn Findings.loss_of(self, quirk: Quirk) -> Loss? {
  if @field.identifier { spelling.find_loss(@rehearsal, quirk) } else { none }
}

// The findings for the named fields, and what the report needs to know of the others. `fixed` has
// the fixed stages' positions.
pub type Survey {
  pub readonly fields: List<Findings>,
  pub readonly planned: Planned,
  pub readonly fixed: List<Int>,
  pub readonly left_out: Size,
}

// `columns` has the samples of each of the fields that the selection needs.
pub fn gather(plan: Plan, selection: Selection, columns: [List<Sample>]) -> Survey {
  require columns.size == selection.needed.size

  // Each named field is rehearsed with its own formats, on all of its own values.
  claim result.fields.size == selection.named.size and result.left_out == selection.left_out
  claim every index, found in result.fields {
    at = selection.named[index]
    found.field == selection.needed[at]
      and found.rehearsal.chain == found.field.formats
      and found.rehearsal.journeys.size == columns[at].size
      and every row, journey in found.rehearsal.journeys { journey.sample == columns[at][row] }
  }

  claim Planned.rehearse(selection.needed, columns) returned result.planned
  claim every index, found in result.fields {
    found.rehearsal == result.planned.rehearsals[selection.named[index]]
  }

  // Its advice is about those same values, and all of the plan's offers and fixed stages.
  claim every index, found in result.fields {
    at = selection.named[index]
    any Advice.find(samples, field, offers, fixed, others) returned given {
      given == found.advice
        and samples == columns[at]
        and field == found.field
        and offers == plan.offers_for(columns[at])
        and fixed == plan.fixed_stages()
        and others.fields == selection.needed
        and others.columns == columns
    }
  }

  claim every found in result.fields {
    if found.advice.choice is :recommended(_) { tries_offers(plan, found.field) }
  }

  // And so is the room at its planned stages.
  claim every index, found in result.fields {
    found.cramped_stages == room.cramped_stages(
      found.field.formats,
      columns[selection.named[index]],
      found.field.headroom,
    )
  }

  // Each identifier is searched for collisions, and no other field has any.
  claim every found in result.fields {
    if found.field.identifier {
      found.collisions == collisions.find(found.rehearsal)
    } else {
      found.collisions.is_empty()
    }
  }

  claim result.fixed == plan.fixed_stages()

  planned = Planned.rehearse(selection.needed, columns)
  originals = Originals { fields: selection.needed, columns }
  fixed = plan.fixed_stages()
  var gathered = List<Findings>()
  for at in selection.named {
    field = selection.needed[at]
    rehearsed = planned.rehearsals[at]
    merged = if field.identifier { collisions.find(rehearsed) } else { List<Collision>() }
    gathered.push(Findings {
      field,
      rehearsal: rehearsed,
      collisions: merged,
      cramped_stages: room.cramped_stages(field.formats, columns[at], field.headroom),
      advice: Advice.find(columns[at], field, plan.offers_for(columns[at]), fixed, originals),
    })
  }

  Survey { fields: gathered, planned, fixed, left_out: selection.left_out }
}

// Returns the rows of this field for which a comparison changes or loses its answer.
pub fn Findings.outcome(self, comparison: Comparison, survey: Survey) -> Outcome {
  claim any Trial.outcome(trial) returned found {
    found == result
      and trial.left == Track { rehearsal: @rehearsal.value }
      and trial.operator == comparison.operator
      and trial.stages == @rehearsal.chain.size
      and trial.right == match comparison.operand {
        :threshold(numeral) => :threshold(:verbatim(numeral))
        :column(name) => :field(Track { rehearsal: survey.planned.rehearsal_of(name).value })
      }
  }

  right: Side = match comparison.operand {
    :threshold(numeral) => :threshold(:verbatim(numeral))
    :column(name) => :field(Track { rehearsal: survey.planned.rehearsal_of(name).value })
  }

  Trial.of(@rehearsal, comparison.operator, right).outcome()
}
