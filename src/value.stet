// What a stage holds, and what each format does to it.
import ./formats { DecimalSize, Format, Integer }
import ./libc { Libc }
import ./number { Number, written_places }

// A number together with its spelling, which tells the identifiers 007 and 7 apart.
pub type Numeral { pub readonly text: Text, pub readonly number: Number }

pub fn Numeral.parse(text: Str) -> Numeral {
  claim if succeeds { result.text == text and result.number == Number.parse(text) }

  Numeral { text, number: Number.parse(text) }
}

pub fn Numeral.places(self) -> Int {
  written_places(@text) catch _ { panic("a numeral's text is a number") }
}

pub type Value =
  | verbatim(Numeral)  // No stage has read it as a number yet.
  | finite(Number)
  | infinite(is_negative: Bool)
  | rejected  // It was out of range, at this stage or an earlier one.

pub fn Value.number(self) -> read Number? {
  match self {
    :verbatim(numeral) => numeral.number
    :finite(number) => number
    :infinite(_) | :rejected => none
  }
}

pub fn Value.equals(self, expected: Number) -> Bool {
  claim result
    == (self == :finite(expected) or (self is :verbatim(numeral) and numeral.number == expected))

  @number() is some(held) and held == expected
}

pub Value is Shown {
  fn text(self) -> Text {
    match self {
      :verbatim(numeral) => numeral.text
      :finite(number) => "{number}"
      :infinite(is_negative) => if is_negative { "-inf" } else { "inf" }
      :rejected => "rejected"
    }
  }
}

// A binary float is carried as its exact decimal value, which C reads back to the same bits.
pub fn Value.converted(self, format: Format) -> Value {
  claim if self == :rejected { result == :rejected }
  claim if format.reads_number() { result is not :verbatim(_) } else { result == self }

  if self is :rejected { return :rejected }
  match format {
    :storage(:text) | :export(:exact) => self
    :storage(:float) => from_libc(Libc.through_float("{self}"))
    :storage(:double) => from_libc(Libc.through_double("{self}"))
    :storage(:integer(integer)) => @in_integer(integer)
    :storage(:decimal(size)) => @in_decimal(size)
    :export(:printf(notation, precision)) => {
      // Any more precision would only print more zeros.
      from_libc(Libc.through_printf("{self}", notation, min(precision, libc.exact_precision)))
    }
  }
}

fn from_libc(printed: Str) -> Value {
  match printed {
    "inf" => :infinite(false)
    "-inf" => :infinite(true)
    else => :finite(Number.parse(printed) catch _ { panic("snprintf prints a decimal number") })
  }
}

fn Value.in_integer(self, integer: Integer) -> Value {
  held = @number() else return :rejected
  whole = held.rounded(0)
  if is_in_range(whole, integer) { :finite(whole) } else { :rejected }
}

pub fn is_in_range(number: Number, integer: Integer) -> Bool {
  not number.is_below(bound(integer.lowest)) and not bound(integer.highest).is_below(number)
}

fn bound(text: Str) -> Number {
  Number.parse(text) catch _ { panic("an integer type's bounds are numbers") }
}

fn Value.in_decimal(self, size: DecimalSize) -> Value {
  held = @number() else return :rejected
  rounded = held.rounded(size.scale)
  if rounded.whole_digits() > size.precision - size.scale { :rejected } else { :finite(rounded) }
}
