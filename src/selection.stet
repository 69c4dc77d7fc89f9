// Which of a plan's fields a run reports on, and which columns it has to read for them.
import ./offer
import ./plan { Field, Plan }

// `needed` has the fields whose columns are read, in the plan's order, and `named` has the
// positions there of those that are reported on. `left_out` counts the rest of the plan's fields.
pub type Selection {
  pub readonly needed: List<Field>,
  pub readonly named: List<Int>,
  pub readonly left_out: Size,
}
  claim every at in @named { 0 <= at < @needed.size }

pub data UnknownField { name: Text }

// With no names, every field counts as named.
pub fn Selection.of(plan: Plan, names: [Text]) -> Selection {
  claim fails == any name in names { not plan.columns().has(name) }

  // Just the named fields are reported on, once each and in order, and the others are counted.
  claim if succeeds {
    result.named.map(at => result.needed[at])
        == plan.fields.filter(field => names.is_empty() or names.has(field.column))
      and result.named.size + result.left_out == plan.fields.size
  }

  claim if succeeds and names.is_empty() { result.needed == plan.fields and result.left_out == 0 }

  claim if succeeds {
    result.needed == plan.fields.filter(field => is_needed(plan, names, field))
  }

  // Every comparison that a named field's offers have to be tried on is there.
  claim if succeeds {
    every at in result.named {
      every other in plan.fields {
        subject = result.needed[at]
        if tries_offers(plan, subject) and other.is_compared_with(subject.column) {
          result.needed.has(other)
        }
      }
    }
  }

  for name in names {
    if not plan.fields.any(field => field.column == name) { fail UnknownField { name } }
  }

  var needed = List<Field>(), named = List<Int>()
  for done, field in plan.fields {
    invariant needed == plan.fields[..done].filter(each => is_needed(plan, names, each))

    if is_named(field, names) { named.push(needed.size) }
    if is_needed(plan, names, field) { needed.push(field) }
  }

  Selection { needed, named, left_out: plan.fields.size - named.size }
}

pub fn Selection.columns(self) -> List<Text> {
  claim result.size == @needed.size and every at, field in @needed { result[at] == field.column }

  @needed.map(field => field.column)
}

fn is_named(field: Field, names: [Text]) -> Bool { names.is_empty() or names.has(field.column) }

// A named field's section has its own comparisons, and its offers are tried on other fields' too.
fn is_needed(plan: Plan, names: [Text], field: Field) -> Bool {
  claim result
    == (names.is_empty() or names.has(field.column) or any subject in plan.fields {
      names.has(subject.column) and depends_on(plan, subject, field)
    })

  is_named(field, names) or plan.fields.any(subject => {
    (subject.is_compared_with(field.column) and is_named(subject, names))
      or (field.is_compared_with(subject.column)
        and is_named(subject, names)
        and tries_offers(plan, subject))
  })
}

spec fn depends_on(plan: Plan, subject: Field, other: Field) -> Bool {
  subject.comparisons.any(each => each.operand == :column(other.column))
    or (other.comparisons.any(each => each.operand == :column(subject.column))
      and (plan.offered is none or plan.offered is some([_, ..]))
      and offer.takes_storage(subject.formats, plan.fixed_stages()))
}

// Whether the plan has any offer, and the field has somewhere to put one.
pub fn tries_offers(plan: Plan, field: Field) -> Bool {
  if plan.offered is some(listed) and listed.is_empty() { return false }
  offer.takes_storage(field.formats, plan.fixed_stages())
}
