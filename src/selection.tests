import ./helpers { field_of, plan_of }

// In this plan of one stage, a < b, b < c, c < d and d < e, and f is only compared with a number.
fn ladder(fixed: Str? = none, take offered: List<Text>? = none) -> Plan {
  pairs = [("a", "b"), ("b", "c"), ("c", "d"), ("d", "e"), ("e", "e"), ("f", "0")]
  fields = pairs.map(((left, right)) => field_of(left, "float", comparisons: ["< {right}"]))
  Plan.parse(plan_of("db", fields, fixed, offered))
}

fn selected(plan: Plan, names: [Text]) -> Text {
  selection = Selection.of(plan, names)
  named = selection.named.map(at => selection.needed[at].column)
  "{named.join("")} from {selection.columns().join("")}, {selection.left_out} left out"
}

test "with no names, every field is selected" {
  expect selected(ladder(), []) == "abcdef from abcdef, 0 left out"
}

test "named fields are in the plan's order, once each" {
  expect selected(ladder(), ["f", "a", "f"]) == "af from abf, 4 left out"
}

test "a field needs those on the other side of its comparisons, and not theirs in turn" {
  expect selected(ladder(), ["c"]) == "c from bcd, 5 left out"
  expect selected(ladder(), ["e"]) == "e from de, 5 left out"
  expect selected(ladder(), ["f"]) == "f from f, 5 left out"
}

test "another field's comparison isn't needed if no offer is tried" {
  plan = each(ladder(fixed: "db"), ladder(offered: []))
  expect selected(plan, ["c"]) == "c from cd, 5 left out"
}

test "a name has to be spelled as it is in the plan" {
  name: Text = each("g", "A", " a", "a,b", "db", "")
  expect selected(ladder(), ["a", name]) fails UnknownField { name }
}
