// Rehearses a plan's named fields, and gathers what there is to report about each.
import ./advice { Advice }
import ./answers { Originals }
import ./collisions { Collision }
import ./comparisons { Comparison }
import ./journey { Sample }
import ./plan { Field, Plan }
import ./rehearsal { Rehearsal }
import ./reversals { Outcome, Side, Track, Trial }
import ./room
import ./selection { Selection, tries_offers }
import ./spelling { Loss, Quirk }

pub type Findings {
  pub readonly field: Field,
  pub readonly rehearsal: Rehearsal,
  pub readonly collisions: List<Collision>,
  pub readonly cramped_stages: List<Int>,
  pub readonly advice: Advice,
}

pub fn Findings.has_passed(self) -> Bool {
  claim result
    == (@collisions.is_empty() and every journey in @rehearsal.journeys {
      journey.is_preserved() and (not @field.identifier or spelling.keeps_spelling(journey))
    })

  @rehearsal.preserves_all()
    and @collisions.is_empty()
    and Quirk.all.all(quirk => @loss_of(quirk) is none)
}

pub fn Findings.loss_of(self, quirk: Quirk) -> Loss? {
  if @field.identifier { spelling.find_loss(@rehearsal, quirk) } else { none }
}

// The findings for the named fields, and what the report needs to know of the others. `needed` has
// all the fields that were read, in the plan's order, and `fixed` has the fixed stages' positions.
pub type Survey {
  pub readonly fields: List<Findings>,
  pub readonly partners: List<Partner>,
  pub readonly needed: List<Field>,
  pub readonly fixed: List<Int>,
  pub readonly left_out: Size,
}

// A field that's left out, but is rehearsed because a comparison links it to a named one.
pub data Partner { column: Text, rehearsal: Rehearsal }

// `columns` has the samples of each of the fields that the selection needs.
pub fn gather(plan: Plan, selection: Selection, columns: [List<Sample>]) -> Survey {
  require columns.size == selection.needed.size

  // Each named field is rehearsed with its own formats, on all of its own values.
  claim result.fields.size == selection.named.size and result.left_out == selection.left_out
  claim every index, found in result.fields {
    at = selection.named[index]
    found.field == selection.needed[at]
      and found.rehearsal.chain == found.field.formats
      and found.rehearsal.journeys.size == columns[at].size
      and every row, journey in found.rehearsal.journeys { journey.sample == columns[at][row] }
  }

  claim every index, found in result.fields {
    rehearsed = found.rehearsal
    Rehearsal.run(columns[selection.named[index]], found.field.formats) returned rehearsed
  }

  // Its advice is about those same values, and all of the plan's offers and fixed stages.
  claim every index, found in result.fields {
    at = selection.named[index]
    any Advice.find(samples, field, offers, fixed, others) returned given {
      given == found.advice
        and samples == columns[at]
        and field == found.field
        and offers == plan.offers_for(columns[at])
        and fixed == plan.fixed_stages()
        and others.fields == selection.needed
        and others.columns == columns
    }
  }

  claim every found in result.fields {
    if found.advice.choice is :recommended(_) { tries_offers(plan, found.field) }
  }

  // And so is the room at its planned stages.
  claim every index, found in result.fields {
    found.cramped_stages == room.cramped_stages(
      found.field.formats,
      columns[selection.named[index]],
      found.field.headroom,
    )
  }

  // Each identifier is searched for collisions, and no other field has any.
  claim every found in result.fields {
    if found.field.identifier {
      found.collisions == collisions.find(found.rehearsal)
    } else {
      found.collisions.is_empty()
    }
  }

  claim rehearse_partners(selection, columns) returned result.partners
  claim result.needed == selection.needed and result.fixed == plan.fixed_stages()

  originals = Originals { fields: selection.needed, columns }
  fixed = plan.fixed_stages()
  var gathered = List<Findings>()
  for at in selection.named {
    field = selection.needed[at]
    rehearsed = Rehearsal.run(columns[at], field.formats)
    merged = if field.identifier { collisions.find(rehearsed) } else { List<Collision>() }
    gathered.push(Findings {
      field,
      rehearsal: rehearsed,
      collisions: merged,
      cramped_stages: room.cramped_stages(field.formats, columns[at], field.headroom),
      advice: Advice.find(columns[at], field, plan.offers_for(columns[at]), fixed, originals),
    })
  }

  partners = rehearse_partners(selection, columns)
  Survey {
    fields: gathered,
    partners,
    needed: selection.needed,
    fixed,
    left_out: selection.left_out,
  }
}

fn rehearse_partners(selection: Selection, columns: [List<Sample>]) -> List<Partner> {
  require columns.size == selection.needed.size

  // Each is rehearsed with its own formats, on its own values.
  claim every partner in result {
    rehearsed = partner.rehearsal
    any at, field in selection.needed {
      field.column == partner.column
        and Rehearsal.run(columns[at], field.formats) returned rehearsed
    }
  }

  var partners = List<Partner>()
  for at, field in selection.needed {
    if selection.named.has(at) { continue }
    rehearsal = Rehearsal.run(columns[at], field.formats)
    partners.push(Partner { column: field.column, rehearsal })
  }

  partners
}

pub fn Survey.rehearsal_of(self, column: Str) -> read Rehearsal {
  claim @fields.any(each => each.field.column == column and each.rehearsal == result)
    or @partners.any(each => each.column == column and each.rehearsal == result)

  if @fields.first_where(each => each.field.column == column) is some(found) {
    return found.rehearsal
  }

  partner = @partners.first_where(each => each.column == column)
    else panic("a field is rehearsed if a comparison links it to a named one")
  partner.rehearsal
}

// Returns the rows of this field for which a comparison changes or loses its answer.
pub fn Findings.outcome(self, comparison: Comparison, survey: Survey) -> Outcome {
  claim any Trial.outcome(trial) returned found {
    found == result
      and trial.left == Track { rehearsal: @rehearsal }
      and trial.operator == comparison.operator
      and trial.stages == @rehearsal.chain.size
      and trial.right == match comparison.operand {
        :threshold(numeral) => :threshold(:verbatim(numeral))
        :column(name) => :field(Track { rehearsal: survey.rehearsal_of(name) })
      }
  }

  right: Side = match comparison.operand {
    :threshold(numeral) => :threshold(:verbatim(numeral))
    :column(name) => :field(Track { rehearsal: survey.rehearsal_of(name) })
  }

  Trial.of(@rehearsal, comparison.operator, right).outcome()
}
