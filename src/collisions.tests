import ./helpers { rehearsal_of }

// Returns each collision as its stage and its members' positions.
fn found(identifiers: Str, formats: Str) -> Text {
  find(rehearsal_of(identifiers, formats))
    .map(collision => "{collision.stage}: {collision.members}")
    .join("; ")
}

test "a group includes the identifier that didn't change" {
  expect found("16777221 5 16777220 16777219", "double float %.0f") == "1: [0, 2, 3]"
}

test "a repeated identifier doesn't collide with itself" {
  expect found(each("", "5 5", "16777217 16777217"), "float") == ""
}

test "spellings collide at the first stage that reads them as numbers" {
  expect found("007 7 7.0 -0 0", "text exact") == ""
  expect found("007 7 7.0 -0 0", "text int32 text") == "1: [0, 1, 2]; 1: [3, 4]"
}

test "a group is listed again when it grows" {
  expect found("16777216 16777217 16777218", "float %.3g") == "0: [0, 1]; 1: [0, 1, 2]"
}

test "infinities collide, and rejected values don't" {
  expect found("1e39 2e39 -1e39", "float") == "0: [0, 1]"
  expect found("300 400", "int8") == ""
}

test "a later rejection doesn't hide a collision" {
  expect found("16777216 16777217", "float int16") == "0: [0, 1]"
}
