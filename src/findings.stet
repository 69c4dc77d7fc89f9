// Rehearses a whole plan, and gathers what there is to report about each field.
import ./advice { Advice }
import ./answers { Originals }
import ./collisions { Collision }
import ./comparisons { Comparison, Crossing, Operator }
import ./journey { Sample }
import ./leading_zeros { Loss }
import ./plan { Field, Plan }
import ./rehearsal { Rehearsal }
import ./room

pub type Findings {
  pub readonly field: Field,
  pub readonly rehearsal: Rehearsal,
  pub readonly collisions: List<Collision>,
  pub readonly cramped_stages: List<Int>,
  pub readonly advice: Advice,
}

pub fn Findings.has_passed(self) -> Bool {
  claim result
    == (@collisions.is_empty() and every journey in @rehearsal.journeys {
      journey.is_preserved() and (not @field.identifier or journey.keeps_leading_zeros())
    })

  @rehearsal.preserves_all() and @collisions.is_empty() and @lost_zeros() is none
}

pub fn Findings.lost_zeros(self) -> Loss? {
  if @field.identifier { leading_zeros.find_loss(@rehearsal) } else { none }
}

// `columns` has the samples of each of the plan's fields.
pub fn gather(plan: Plan, columns: [List<Sample>]) -> List<Findings> {
  require columns.size == plan.fields.size

  // Each field is rehearsed with its own formats, on all of its own values.
  claim result.size == plan.fields.size
  claim every at, found in result {
    found.field == plan.fields[at]
      and found.rehearsal.chain == found.field.formats
      and found.rehearsal.journeys.size == columns[at].size
      and every row, journey in found.rehearsal.journeys { journey.sample == columns[at][row] }
  }

  claim every at, found in result {
    rehearsed = found.rehearsal
    Rehearsal.run(columns[at], found.field.formats) returned rehearsed
  }

  // Its advice is about those same values, and all of the plan's offers and fixed stages.
  claim every at, found in result {
    any Advice.find(samples, field, offers, fixed, others) returned given {
      given == found.advice
        and samples == columns[at]
        and field == found.field
        and offers == plan.offers_for(columns[at])
        and fixed == plan.fixed_stages()
        and others.fields == plan.fields
        and others.columns == columns
    }
  }

  // And so is the room at its planned stages.
  claim every at, found in result {
    found.cramped_stages == room.cramped_stages(
      found.field.formats,
      plan.fixed_stages(),
      columns[at],
      found.field.headroom,
    )
  }

  // Each identifier is searched for collisions, and no other field has any.
  claim every found in result {
    if found.field.identifier {
      found.collisions == collisions.find(found.rehearsal)
    } else {
      found.collisions.is_empty()
    }
  }

  originals = Originals { fields: plan.fields, columns }
  fixed = plan.fixed_stages()
  var gathered = List<Findings>()
  for at, field in plan.fields {
    rehearsed = Rehearsal.run(columns[at], field.formats)
    merged = if field.identifier { collisions.find(rehearsed) } else { List<Collision>() }
    gathered.push(Findings {
      field,
      rehearsal: rehearsed,
      collisions: merged,
      cramped_stages: room.cramped_stages(field.formats, fixed, columns[at], field.headroom),
      advice: Advice.find(columns[at], field, plan.offers_for(columns[at]), fixed, originals),
    })
  }

  gathered
}

pub fn of_column(fields: [Findings], name: Str) -> read Findings {
  from fields

  fields.first_where(each => each.field.column == name)
    else panic("a plan only compares its own fields")
}

// Returns the rows of this field for which a comparison changes its answer.
pub fn Findings.crossings(self, comparison: Comparison, fields: [Findings]) -> List<Crossing> {
  claim match comparison.operand {
    :threshold(numeral) =>
      Operator.against_threshold(comparison.operator, @rehearsal, numeral, []) returned result
    :column(name) => any other in fields {
      other.field.column == name
        and Operator.against_column(
          comparison.operator,
          @rehearsal,
          other.rehearsal,
          [],
        ) returned result
    }
  }

  match comparison.operand {
    :threshold(numeral) => comparison.operator.against_threshold(@rehearsal, numeral)
    :column(name) =>
      comparison.operator.against_column(@rehearsal, of_column(fields, name).rehearsal)
  }
}
