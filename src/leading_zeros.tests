import ./helpers { rehearsal_of }

test "zeros are lost at the first stage that reads a number, even an export" {
  expect find_loss(rehearsal_of("007", "text exact text")) is none
  format = each("int8", "float", "double", "decimal(3,0)", "%.0f", "%g")
  expect find_loss(rehearsal_of("007", "exact text {format} int8 text"))
    == Loss { stage: 2, rows: [0] }
}

test "only rows that have zeros to lose, and whose value is preserved, are counted" {
  expect find_loss(rehearsal_of("0999 00 0 +07 01.5 +07", "int8"))
    == Loss { stage: 0, rows: [1, 3, 5] }
  expect find_loss(rehearsal_of(each("", "0999 01.5"), "int8")) is none
}

test "other changes of spelling aren't looked for" {
  expect find_loss(rehearsal_of("+7 1.50 0.5 -0 1e02", "double")) is none
}
