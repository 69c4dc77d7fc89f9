// Which of a plan's fields a run reports on, and which columns it has to read for them.
import ./offer
import ./plan { Field, Plan }

// `needed` has the fields whose columns are read, in the plan's order, and `named` has the
// positions there of those that are reported on. `left_out` counts the rest of the plan's fields.
pub type Selection {
  pub readonly needed: List<Field>,
  pub readonly named: List<Int>,
  pub readonly left_out: Size,
}
  claim every at in @named { 0 <= at < @needed.size }

pub data UnknownField { name: Text }

// With no names, every field counts as named.
pub fn Selection.of(plan: Plan, names: [Text]) -> Selection {
  for name in names {
    if not plan.fields.any(field => field.column == name) { fail UnknownField { name } }
  }

  chosen = plan.fields.filter(field => is_named(field, names))
  needed = plan.fields.filter(field => {
    is_named(field, names) or chosen.any(subject => needs(plan, subject, field))
  })

  named = List.filled_by(needed.size, at => at).filter(at => is_named(needed[at], names))
  Selection { needed, named, left_out: plan.fields.size - named.size }
}

pub fn Selection.columns(self) -> List<Text> { @needed.map(field => field.column) }

fn is_named(field: Field, names: [Text]) -> Bool { names.is_empty() or names.has(field.column) }

// A field's section has its own comparisons, and its offers are tried on other fields' too.
fn needs(plan: Plan, subject: Field, other: Field) -> Bool {
  subject.is_compared_with(other.column)
    or (other.is_compared_with(subject.column) and tries_offers(plan, subject))
}

fn tries_offers(plan: Plan, field: Field) -> Bool {
  if plan.offered is some(listed) and listed.is_empty() { return false }
  offer.takes_storage(field.formats, plan.fixed_stages())
}
