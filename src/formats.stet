// The number formats that a stage can have, and how a plan spells them.
import ./libc { Notation }

pub type Format = storage(Storage) | export(Export)
pub type Storage = float | double | integer(Integer) | decimal(DecimalSize) | text
pub type Export = exact | printf(notation: Notation, precision: Size)

pub table Integer | bytes: Int | lowest: Str            | highest: Str {
  int8            | 1          | "-128"                 | "127"
  int16           | 2          | "-32768"               | "32767"
  int32           | 4          | "-2147483648"          | "2147483647"
  int64           | 8          | "-9223372036854775808" | "9223372036854775807"
  uint8           | 1          | "0"                    | "255"
  uint16          | 2          | "0"                    | "65535"
  uint32          | 4          | "0"                    | "4294967295"
  uint64          | 8          | "0"                    | "18446744073709551615"
}

// SQL's DECIMAL: `precision` digits in all, of which `scale` come after the point.
pub data DecimalSize { precision: Int, scale: Int } where 1 <= precision and 0 <= scale <= precision

const printf_default_precision = 6

// Text has no fixed size, and is wider than any type that has one.
pub fn Storage.width(self) -> Int {
  match self {
    :float => 4
    :double => 8
    :integer(integer) => integer.bytes
    :decimal(size) => size.precision / 2 + 1
    :text => Int.max_value()
  }
}

// Whether it reads a value as a number. The others pass it on as it's written.
pub fn Format.reads_number(self) -> Bool { self is not (:storage(:text) | :export(:exact)) }

table letter(notation: Notation) -> Str {
  :fixed      => "f"
  :scientific => "e"
  :general    => "g"
}

fn DecimalSize.read(text: Str) -> DecimalSize? {
  arguments = try (try text.strip_prefix("decimal(")).strip_suffix(")")
  (first, second) = arguments.cut(',')
  precision = try first.trim().parse_digits(10)
  scale = try (try second).trim().parse_digits(10)
  if 1 <= precision and scale <= precision { DecimalSize { precision, scale } } else { none }
}

pub fn Storage.read(text: Str) -> Storage? {
  match text {
    "float" => :float
    "double" => :double
    "text" => :text
    else => {
      if Integer.from_name(text) is some(integer) { return :integer(integer) }
      :decimal(try DecimalSize.read(text))
    }
  }
}

pub fn Export.read(text: Str) -> Export? {
  if text == "exact" { return :exact }
  notation = try Notation.all.first_where(each => text.ends_with(letter(each)))
  head = text.trim_suffix(letter(notation))
  if head == "%" { return :printf(notation, printf_default_precision) }
  precision = try (try head.strip_prefix("%.")).parse_digits(10)
  :printf(notation, try Size.of(precision))
}

pub Format is FromText {
  misfit = "must be a format, such as float, double, int32, decimal(9,2), text, exact or %.2f"

  fn read(text: Str) -> Format? {
    if Storage.read(text) is some(storage) {
      :storage(storage)
    } else {
      :export(try Export.read(text))
    }
  }
}

pub Format is Shown {
  fn text(self) -> Text {
    match self {
      :storage(:float) => "float"
      :storage(:double) => "double"
      :storage(:integer(integer)) => integer.name
      :storage(:decimal(size)) => "decimal({size.precision},{size.scale})"
      :storage(:text) => "text"
      :export(:exact) => "exact"
      :export(:printf(notation, precision)) => "%.{precision}{letter(notation)}"
    }
  }
}
