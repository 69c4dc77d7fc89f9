// Rehearses every field that a run has read on its planned chain, whether it's named or left out.
import ./journey { Sample }
import ./plan { Field }
import ./rehearsal { Rehearsal }

// The fields in the plan's order, and the rehearsal of each, which the findings go on to share.
pub type Planned {
  pub readonly fields: List<Field>,
  pub readonly rehearsals: List<Frozen<Rehearsal>>,
}
  claim @fields.size == @rehearsals.size

// `columns` has the samples of each field.
pub fn Planned.rehearse(fields: [Field], columns: [List<Sample>]) -> Planned {
  require fields.size == columns.size

  // Each field is rehearsed with its own formats, on all of its own values.
  claim result.fields == fields
  claim every at, shared in result.rehearsals {
    rehearsal = shared.value
    Rehearsal.run(columns[at], fields[at].formats) returned rehearsal
  }

  claim every at, rehearsal in result.rehearsals {
    rehearsal.chain == fields[at].formats
      and rehearsal.journeys.size == columns[at].size
      and every row, journey in rehearsal.journeys { journey.sample == columns[at][row] }
  }

  var rehearsals = List<Frozen<Rehearsal>>()
  for at, field in fields {
    rehearsals.push(Frozen.of(Rehearsal.run(columns[at], field.formats)))
  }

  Planned { fields, rehearsals }
}

pub fn Planned.rehearsal_of(self, column: Str) -> read Frozen<Rehearsal> {
  from self
  claim any at, field in @fields { field.column == column and @rehearsals[at] == result }

  at = @fields.find_where(field => field.column == column)
    else panic("both sides of a comparison have been read")
  @rehearsals[at]
}
