import ./formats { Integer }
import ./helpers { chain_of, rehearsal_of, samples_of }

fn fits(name: Str, numbers: Str, headroom: Headroom) -> Bool {
  cramped_stages(chain_of(name), samples_of(numbers), headroom).is_empty()
}

test fits {
  "int8", "-12.8 12.7", 1              => true
  "int8", "1 12.71", 1                 => false
  "int8", "-12.81 1", 1                => false
  "int8", "0", 18                      => true
  "uint8", "-0 25.5", 1                => true
  "uint8", "-0.001", 1                 => false
  "int64", "9.223372036854775807", 18  => true
  "int64", "9.223372036854775808", 18  => false
  "uint64", "1e999999999999999999", 18 => false
  "decimal(5,2)", "99.999", 1          => true
  "decimal(5,2)", "1 -100", 1          => false
  "decimal(3,2)", "0.001", 2           => false
  "float", "100 0.10", 1               => true
  "float", "100 0.100", 1              => false
  "double", "19.99", 11                => true
  "double", "19.99", 12                => false
  "text", "1e999999999999999999", 18   => true
  "exact", "1e999999999999999999", 18  => true
  "%g", "100 0.10", 1                  => true
  "%g", "100 0.100", 1                 => false
  "%.0g", "0", 1                       => false
  "%.5e", "100 0.10", 1                => true
  "%.5e", "100 0.100", 1               => false
  "%.2f", "19.99", 11                  => true
  "%.2f", "19.99", 12                  => false
  "%.17g", "19.99", 12                 => false
  "%.17e", "19.99", 12                 => false
}

test "an integer type's room agrees with integer arithmetic" (value: i32, headroom: Headroom) {
  integer = each(Integer.all)
  grown = i128(value) * i128(Int(10).pow(headroom))
  bits = 8 * integer.bytes
  lowest = if integer.name.starts_with("u") { i128(0) } else { -(i128(1) << (bits - 1)) }
  expect fits(integer.name, "{value}", headroom) == (lowest <= grown < lowest + (i128(1) << bits))
}

test "a value that has grown survives any stage that isn't short of room" (
  value: i32,
  headroom: Headroom,
) {
  names =
    "int32 uint64 decimal(12,2) float double text exact %.0f %.2f %.0e %.8e %.20e %.0g %g %.20g"
  name = each(names.words().list())
  if fits(name, "{value}", headroom) {
    // An integer type's room is only for the value times a power of ten.
    digit = if name.contains("int") { "0" } else { "7" }
    expect rehearsal_of("{value}{digit.repeat(headroom)}", name).preserves_all()
  }
}
