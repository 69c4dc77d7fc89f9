import ./helpers { chain_of }

fn applied(offer: Str, planned: Str) -> Chain {
  (Offer.read(offer) else panic("it's an offer")).applied_to(chain_of(planned))
}

test "an offer reads back from its name" (offer: Offer) { expect Offer.read("{offer}") == offer }

test "an offer is one storage type, and then at most one export" {
  expect Offer.read(each("", "%g", "%g float", "float double", "float %g %g")) is none
}

test "an offer replaces the formats of its kinds" {
  expect applied("int32", "double %.2f float") == chain_of("int32 %.2f int32")
  expect applied("int32 exact", "%g double %.2f") == chain_of("exact int32 exact")
}

test "an offer that has nothing to replace is added" {
  expect applied("int8", "%g") == chain_of("int8 %g")
  expect applied("float %g", "double") == chain_of("float %g")
}
