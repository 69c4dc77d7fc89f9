// Exact decimal numbers of any length. Every verdict compares these, and never a float.

// The number 0.DIGITS × 10^point, whose digits are in ASCII.
pub type Number { is_negative: Bool, digits: List<u8>, point: Int }
  // Each number has one form, so `==` compares values: 1.50 equals 15e-1, and -0 equals 0.
  claim if @digits.is_empty() {
    not @is_negative and @point == 0
  } else {
    @digits[0] != '0' and @digits[@digits.size - 1] != '0'
  }

pub table Unreadable | message: Str {
  not_decimal        | "isn't a decimal number"
  huge_exponent      | "has an exponent of more than 18 digits"
}

// This leaves room in an Int to add the length of any text.
type Exponent = Int where -1_000_000_000_000_000_000 < it < 1_000_000_000_000_000_000

// A number that would need more zeros than this to place its point is printed with an exponent.
const max_padding = 20

fn Number.zero() -> Number { Number { is_negative: false, digits: [], point: 0 } }

fn Number.normalized(is_negative: Bool, digits: [u8], point: Int) -> Number {
  first = digits.find_where(digit => digit != '0') else return Number.zero()
  last = digits.find_last_where(digit => digit != '0') else panic("there's a nonzero digit")
  Number { is_negative, digits: copy digits[first..last + 1], point: point - first }
}

// Whether the number is negative, and its text after any sign.
pub fn split_sign(text: Str) -> (Bool, Str) {
  if text.strip_prefix("-") is some(rest) { (true, rest) } else { (false, text.trim_prefix("+")) }
}

fn is_digits(text: [u8]) -> Bool { not text.is_empty() and text.all(byte => byte.is_digit()) }

fn parse_exponent(text: Str) -> Exponent {
  if not is_digits(split_sign(text).1) { fail Unreadable.not_decimal }
  exponent = text.to_int() else fail Unreadable.huge_exponent
  Exponent.of(exponent) else fail Unreadable.huge_exponent
}

pub fn split_exponent(text: Str) -> (Str, Str?) {
  text.cut(if text.has('E') { 'E' } else { 'e' })
}

// How many places a number's text has, with its trailing zeros and its exponent: 1.50e1 has one.
pub fn written_places(text: Str) -> Int {
  (mantissa, exponent_text) = split_exponent(text)
  exponent = if exponent_text is some(written) { parse_exponent(written) } else { 0 }
  max((mantissa.cut('.').1 else "").size - exponent, 0)
}

// Reads text such as 12, -0.50, .5 or 6.02E+23.
pub fn Number.parse(text: Str) -> Number {
  (is_negative, unsigned) = split_sign(text)
  (mantissa, exponent_text) = split_exponent(unsigned)
  (whole, fraction) = mantissa.cut('.')
  digits = concat([whole, fraction else ""])
  if not is_digits(digits) { fail Unreadable.not_decimal }

  exponent = if exponent_text is some(written) { parse_exponent(written) } else { 0 }
  Number.normalized(is_negative, digits, whole.size + exponent)
}

fn Number.is_nearer_zero(self, other: Number) -> Bool {
  if other.digits.is_empty() { return false }
  if @digits.is_empty() { return true }
  if @point != other.point { @point < other.point } else { @digits < other.digits }
}

pub fn Number.is_below(self, other: Number) -> Bool {
  if @is_negative != other.is_negative { return @is_negative }
  if @is_negative { other.is_nearer_zero(self) } else { @is_nearer_zero(other) }
}

// Of two different numbers, exactly one is below the other. So no digit is too small to count.
pub proof fn order_is_strict(a: Number, b: Number) {
  claim if a == b { not a.is_below(b) } else { a.is_below(b) != b.is_below(a) }
}

pub fn Number.significant_digits(self) -> Size { @digits.size }

// How many digits come before the point, without leading zeros.
pub fn Number.whole_digits(self) -> Int { max(@point, 0) }

// The decimal place of the last significant digit, which is 2 for 19.99 and -2 for 1200.
pub fn Number.last_place(self) -> Int { @digits.size - @point }

pub fn Number.times_ten_to(self, power: Int) -> Number {
  if @digits.is_empty() { self } else { Number { ..self, point: @point + power } }
}

// Rounds to a decimal place. A half goes away from zero, as it does in SQL's exact types.
pub fn Number.rounded(self, places: Int) -> Number {
  if @last_place() <= places { return self }
  kept = @point + places
  if kept < 0 { return Number.zero() }
  if @digits[kept] < '5' {
    return Number.normalized(@is_negative, @digits[..kept], @point)
  }

  // Trailing nines carry into the digit before them.
  raised = @digits[..kept].find_last_where(digit => digit != '9')
    else return Number.normalized(@is_negative, "1", @point + 1)
  Number.normalized(@is_negative, concat([@digits[..raised], [@digits[raised] + 1]]), @point)
}

fn Number.is_halfway(self, places: Int) -> Bool {
  @last_place() == places + 1 and @digits.ends_with("5")
}

// Whether it rounds to `other` at this place, whichever way a half is rounded.
pub fn Number.rounds_to(self, other: Number, places: Int) -> Bool {
  not @is_halfway(places) and @rounded(places) == other
}

// Whether it's halfway between `other` and the next number at this place, on either side.
pub fn Number.ties_with(self, other: Number, places: Int) -> Bool {
  if not @is_halfway(places) { return false }
  truncated = Number.normalized(@is_negative, @digits[..@digits.size - 1], @point)
  truncated == other or @rounded(places) == other
}

// Prints the number, with "..." in place of any significant digits beyond `max_digits`.
pub fn Number.abbreviated(self, max_digits: Size) -> Text {
  require max_digits > 0

  if @digits.is_empty() { return "0" }

  sign = if @is_negative { "-" } else { "" }
  shown = @digits.first_items(max_digits)
  cut = if shown.size < @digits.size { "..." } else { "" }
  if -max_padding <= @point <= 0 {
    "{sign}0.{"0".repeat(-@point)}{shown.utf8_lossy()}{cut}"
  } else if 0 < @point < shown.size {
    "{sign}{with_point(shown, @point)}{cut}"
  } else if cut.is_empty() and 0 <= @point - shown.size <= max_padding {
    "{sign}{shown.utf8_lossy()}{"0".repeat(@point - shown.size)}"
  } else {
    "{sign}{with_point(shown, 1)}{cut}e{@point - 1}"
  }
}

fn with_point(digits: [u8], at: Size) -> Text {
  whole = digits[..at].utf8_lossy()
  if at == digits.size { whole } else { "{whole}.{digits[at..].utf8_lossy()}" }
}

pub Number is Shown {
  fn text(self) -> Text { @abbreviated(max(@digits.size, 1)) }
}
