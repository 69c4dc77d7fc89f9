// Rehearses a whole plan, and gathers what there is to report about each field.
import ./journey { Sample }
import ./plan { Field, Plan }
import ./rehearsal { Rehearsal }

pub data Findings { field: Field, rehearsal: Rehearsal }

// `columns` has the samples of each of the plan's fields.
pub fn gather(plan: Plan, columns: [List<Sample>]) -> List<Findings> {
  require columns.size == plan.fields.size

  var gathered = List<Findings>()
  for at, field in plan.fields {
    gathered.push(Findings { field, rehearsal: Rehearsal.run(columns[at], field.formats) })
  }

  gathered
}
