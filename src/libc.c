// The C side of libc.stet. Nothing calls setlocale or fesetround, so the decimal mark is a point,
// and conversions round to nearest, with ties to even.
#include <stdio.h>
#include <stdlib.h>
#include "stet.h"

// The most significant digits that the exact value of a float or a double can have.
enum { FLOAT_DIGITS = 112, DOUBLE_DIGITS = 767 };

static const char *const conversions[] = {
  [Notation_fixed] = "%.*f",
  [Notation_scientific] = "%.*e",
  [Notation_general] = "%.*g",
};

// Callers pass only numbers, so text that's left unread is a bug. ERANGE isn't an error here: the
// infinity or zero that comes with it is the damage that we're looking for.
static void require_all_read(Text text, const char *end) {
  if (text.size == 0 || end != text.data + text.size) abort();
}

static Text print(double value, Notation notation, int precision) {
  char printed[1400];  // The longest has a sign, 309 digits, a point and 1074 places.
  int size = snprintf(printed, sizeof printed, conversions[notation], precision, value);
  if (size < 0 || (size_t)size >= sizeof printed) abort();
  return stet_text(printed, size);
}

static Text libc_through_float(Text text) {
  char *end;
  float value = strtof(text.data, &end);
  require_all_read(text, end);
  return print(value, Notation_general, FLOAT_DIGITS);
}

static Text libc_through_printf(Text text, Notation notation, int64_t precision) {
  char *end;
  double value = strtod(text.data, &end);
  require_all_read(text, end);
  return print(value, notation, precision);
}

static Text libc_through_double(Text text) {
  return libc_through_printf(text, Notation_general, DOUBLE_DIGITS);
}
