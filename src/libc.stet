// The GNU C library's conversions between decimal text and binary floats. libc.c answers the port.

// The conversions of printf: %f, %e and %g.
pub type Notation = fixed | scientific | general

// No double has more decimal places or significant digits than this.
pub const exact_precision = 1074

pub type Precision = Int where 0 <= it <= exact_precision

// Each operation takes and returns a decimal number, "inf" or "-inf".
pub port Libc {
  // Reads the text with strtof, and prints every digit of the float.
  through_float(text: Str) readonly -> Text

  // Reads the text with strtod, and prints every digit of the double.
  through_double(text: Str) readonly -> Text

  // Reads the text with strtod, and prints the double with snprintf.
  through_printf(text: Str, notation: Notation, precision: Precision) readonly -> Text
}
