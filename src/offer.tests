import ./helpers { chain_of }

fn fitted(offer: Str, planned: Str, fixed: [Int] = []) -> Candidate {
  sized = DecimalSize { precision: 4, scale: 2 }
  (Offer.read(offer) else panic("it's an offer")).fitted_to(
    chain_of(planned),
    FixedStages { positions: fixed },
    sized,
  )
}

fn applied(offer: Str, planned: Str, fixed: [Int] = []) -> Chain {
  fitted(offer, planned, fixed).chain
}

test "an offer reads back from its name" (offer: Offer) { expect Offer.read("{offer}") == offer }

test "an offer is one storage type, and then at most one export" {
  expect Offer.read(each("", "%g", "%g float", "float double", "float %g %g")) is none
}

test "an offer replaces the formats of its kinds" {
  expect applied("int32", "double %.2f float") == chain_of("int32 %.2f int32")
  expect applied("int32 exact", "%g double %.2f") == chain_of("exact int32 exact")
}

test "an offer that has nothing to replace is added" {
  expect applied("int8", "%g") == chain_of("int8 %g")
  expect applied("float %g", "double") == chain_of("float %g")
}

test "an offer only replaces the formats of open stages" {
  expect applied("int8 exact", "float %g double %.2f", [0, 3]) == chain_of("float exact int8 %.2f")
  expect "{fitted("int8 exact", "float %g double %.2f", [0, 3])}" == "int8 exact"
}

test "an export that has no open stage is dropped, even if a fixed one has it" {
  planned = each("float double", "%g double", "exact double")
  candidate = fitted("int8 exact", planned, [0])
  expect "{candidate}" == "int8" and candidate.chain == [chain_of(planned)[0], chain_of("int8")[0]]
}
