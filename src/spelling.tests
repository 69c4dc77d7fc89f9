import ./helpers { rehearsal_of }
import ./number { Number }

test "a leading zero is one that has another digit after it" {
  expect has_leading_zeros(each("", "-", "+") + each("00", "007", "09", "00.5", "01e3"))
  expect not has_leading_zeros(
    each("", "-", "+") + each("0", "0.", "0.05", ".05", "0e1", "100", "1e05")
  )
}

test "a spelling is fragile or has leading zeros just when its number is written another way" {
  mantissa =
    each("", "0", "00", "07", "7", "70") + each("", ".", ".0", ".05", ".5", ".50", ".00", ".505")
  if mantissa is "" | "." { return }
  text = each("", "-", "+") + mantissa + each("", "e0", "E1", "e+1", "e-01")
  expect (is_fragile(text) or has_leading_zeros(text)) == ("{Number.parse(text)}" != text)
}

test "a quirk is lost at the first stage that reads a number, even an export that would write it" {
  (text, quirk) = each(("007", Quirk.leading_zeros), ("7.00", Quirk.fragile))
  expect find_loss(rehearsal_of(text, "text exact text"), quirk) is none
  format = each("int8", "float", "double", "decimal(3,0)", "%.0f", "%.2f", "%g")
  expect find_loss(rehearsal_of(text, "exact text {format} int8 text"), quirk)
    == Loss { quirk, stage: 2, rows: [0] }
}

test "only rows that have zeros to lose, and whose value is preserved, are counted" {
  expect find_loss(rehearsal_of("0999 00 0 +07 01.5 +07", "int8"), :leading_zeros)
    == Loss { quirk: :leading_zeros, stage: 0, rows: [1, 3, 5] }
  expect find_loss(rehearsal_of(each("", "0999 01.5"), "int8"), :leading_zeros) is none
}

test "other changes of spelling aren't lost zeros" {
  rehearsal = rehearsal_of("+7 1.50 0.5 -0 1e02 +07 +0.1", "double")
  expect find_loss(rehearsal, :leading_zeros) == Loss { quirk: :leading_zeros, stage: 0, rows: [5] }
  expect find_loss(rehearsal, :fragile) == Loss { quirk: :fragile, stage: 0, rows: [0, 1, 3, 4] }
}
