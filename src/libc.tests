// These tests call the real C library.
import big
import ./number { Number }

test "a float and a double are printed with every digit" {
  expect Libc.through_float("0.1") == "0.100000001490116119384765625"
  expect Libc.through_double("0.1") == "0.1000000000000000055511151231257827021181583404541015625"
}

// The exact value of (2^bits - 1) / 2^places.
fn binary_fraction(bits: Int, places: Size) -> Number {
  Number.parse("{big.Integer.from_int(5).pow(places).mul_int((1 << bits) - 1)}e-{places}")
}

test "the float and the double that have the most digits lose none" {
  float = binary_fraction(24, 149)
  expect Number.parse(Libc.through_float("{float}")) == float
  double = binary_fraction(53, 1074)
  expect Number.parse(Libc.through_double("{double}")) == double
}

test "a float is rounded once, and not by way of a double" {
  expect Libc.through_float("16777217.0000000001") == "16777218"
  expect Libc.through_float(Libc.through_double("16777217.0000000001")) == "16777216"
}

test "a number out of range becomes an infinity or zero" {
  expect Libc.through_float("1e39") == "inf"
  expect Libc.through_double("-1e999999999999999999") == "-inf"
  expect Libc.through_double("1e-999999999999999999") == "0"
}

test "each notation is printed" {
  expect Libc.through_printf("1234.125", :fixed, 2) == "1234.12"
  expect Libc.through_printf("1234.125", :scientific, 2) == "1.23e+03"
  expect Libc.through_printf("1234.125", :general, 2) == "1.2e+03"
}

test "the longest output fits" {
  expect Libc.through_printf("-1.7976931348623157e308", :fixed, exact_precision).size == 1385
}
