// Judges whether a format has room for a field's values to grow.
import ./digits { Digits }
import ./formats { Export, FixedPoint, Storage }
import ./journey { Chain, Sample }
import ./value { is_in_range }

// How many digits a field's values may grow by.
pub type Headroom = Int where 1 <= it <= 18

// The most decimal digits that each binary float always keeps.
const float_digits = 6
const double_digits = 15

// What a plain `decimal` offer becomes for a field.
pub fn sized_decimal(samples: [Sample], headroom: Headroom?) -> FixedPoint {
  spec needed = Digits.of(samples)
  spec growth = headroom else 0
  claim result.scale == needed.places
  claim result.precision == max(needed.whole + growth + needed.places, 1)

  // Every value fits, with its places and its room to grow.
  claim every sample in samples {
    sample.original.places() <= result.scale
      and sample.original.number.whole_digits() + growth <= result.precision - result.scale
  }

  Digits.of(samples).grown_by(headroom else 0).decimal()
}

// A field without headroom is never short of room.
pub fn has_room(storage: Storage, samples: [Sample], headroom: Headroom?) -> Bool {
  // No value outgrows the type, even with as many places as any other value has.
  claim if headroom is some(growth) and not samples.is_empty() {
    result == every sample in samples {
      number = sample.original.number
      grown = number.whole_digits() + growth
      match storage {
        :integer(integer) => is_in_range(number.times_ten_to(growth), integer)
        :decimal(fixed) => grown + fixed.scale <= fixed.precision
        :float => every other in samples { grown + other.original.places() <= 6 }
        :double => every other in samples { grown + other.original.places() <= 15 }
        :text => true
      }
    }
  }

  claim if headroom is none { result }

  more = headroom else return true
  needed = Digits.of(samples).grown_by(more)
  match storage {
    :integer(integer) =>
      samples.all(sample => is_in_range(sample.original.number.times_ten_to(more), integer))
    :decimal(fixed) => needed.whole <= fixed.precision - fixed.scale
    :float => needed.total() <= float_digits
    :double => needed.total() <= double_digits
    :text => true
  }
}

// `snprintf` takes a double, so it keeps no more digits than one does.
fn export_has_room(export: Export, samples: [Sample], headroom: Headroom?) -> Bool {
  claim if headroom is some(growth) and export is :printf(notation, precision) {
    samples.is_empty()
      or result == every sample in samples {
        every other in samples {
          digits = sample.original.number.whole_digits() + growth + other.original.places()
          digits <= 15
            and (notation is not :general or digits <= precision)
            and (notation is not :scientific or digits <= precision + 1)
        }
      }
  } else {
    result
  }

  more = headroom else return true
  :printf(notation, precision) = export else return true
  needed = Digits.of(samples).grown_by(more).total()
  needed <= double_digits and match notation {
    :fixed => true
    :general => needed <= precision
    :scientific => needed <= precision + 1
  }
}

// The stages whose formats have no room, in order.
pub fn cramped_stages(chain: Chain, samples: [Sample], headroom: Headroom?) -> List<Int> {
  claim every stage, format in chain {
    result.has(stage) == match format {
      :storage(storage) => not has_room(storage, samples, headroom)
      :export(export) => not export_has_room(export, samples, headroom)
    }
  }

  List.filled_by(chain.size, stage => stage).filter(stage => {
    match chain[stage] {
      :storage(storage) => not has_room(storage, samples, headroom)
      :export(export) => not export_has_room(export, samples, headroom)
    }
  })
}
