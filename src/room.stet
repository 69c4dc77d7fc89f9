// Judges whether a format has room for a field's values to grow.
import ./digits { Digits }
import ./formats { DecimalSize, Format }
import ./journey { Chain, Sample }
import ./libc { Notation }
import ./value { is_in_range }

// How many digits a field's values may grow by.
pub type Headroom = Int where 1 <= it <= 18

// The most decimal digits that each binary float always keeps.
const float_digits = 6
const double_digits = 15

// What a plain `decimal` offer becomes for a field.
pub fn sized_decimal(samples: [Sample], headroom: Headroom?) -> DecimalSize {
  spec needed = Digits.of(samples)
  spec growth = headroom else 0
  claim result.scale == needed.places
  claim result.precision == max(needed.whole + growth + needed.places, 1)

  // Every value fits, with its places and its room to grow.
  claim every sample in samples {
    sample.original.places() <= result.scale
      and sample.original.number.whole_digits() + growth <= result.precision - result.scale
  }

  Digits.of(samples).grown_by(headroom else 0).decimal()
}

// A field without headroom is never short of room.
pub fn has_room(format: Format, samples: [Sample], headroom: Headroom?) -> Bool {
  claim if headroom is none or format is :storage(:text) | :export(:exact) { result }

  // No value outgrows the format, even with as many places as any other value has.
  claim if headroom is some(growth) and not samples.is_empty() {
    result == every sample in samples {
      number = sample.original.number
      grown = number.whole_digits() + growth
      match format {
        :storage(:integer(integer)) => is_in_range(number.times_ten_to(growth), integer)
        :storage(:decimal(size)) => grown + size.scale <= size.precision
        :storage(:float) => every other in samples { grown + other.original.places() <= 6 }
        :storage(:double) => every other in samples { grown + other.original.places() <= 15 }
        :export(:printf(notation, precision)) => every other in samples {
          digits = grown + other.original.places()
          digits <= 15
            and (notation is not :general or digits <= precision)
            and (notation is not :scientific or digits <= precision + 1)
        }
        :storage(:text) | :export(:exact) => true
      }
    }
  }

  more = headroom else return true
  if not format.reads_number() { return true }  // There's no need to count its digits.
  needed = Digits.of(samples).grown_by(more)
  match format {
    :storage(:integer(integer)) =>
      samples.all(sample => is_in_range(sample.original.number.times_ten_to(more), integer))
    :storage(:decimal(size)) => needed.whole <= size.precision - size.scale
    :export(:printf(notation, precision)) => needed.total() <= printed_digits(notation, precision)
    :storage(:float) => needed.total() <= float_digits
    :storage(:double) => needed.total() <= double_digits
    :storage(:text) | :export(:exact) => true
  }
}

// `snprintf` takes a double, so it keeps no more digits than one does.
fn printed_digits(notation: Notation, precision: Size) -> Int {
  match notation {
    :fixed => double_digits
    :general => min(precision, double_digits)
    :scientific => min(precision + 1, double_digits)
  }
}

// The stages whose formats have no room, in order.
pub fn cramped_stages(chain: Chain, samples: [Sample], headroom: Headroom?) -> List<Int> {
  claim every stage, format in chain {
    result.has(stage) == not has_room(format, samples, headroom)
  }

  List
    .filled_by(chain.size, stage => stage)
    .filter(stage => not has_room(chain[stage], samples, headroom))
}
