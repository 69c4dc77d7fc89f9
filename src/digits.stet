// Counts the digits that a field's values need.
import ./formats { DecimalSize }
import ./journey { Sample }

// The most digits before the point, and the most places as written, which may be different values'.
pub data Digits { whole: Int, places: Int } where 0 <= whole and 0 <= places

pub fn Digits.of(samples: [Sample]) -> Digits {
  claim every sample in samples {
    sample.original.number.whole_digits() <= result.whole
      and sample.original.places() <= result.places
  }

  claim result.whole == 0
    or any sample in samples { sample.original.number.whole_digits() == result.whole }
  claim result.places == 0 or any sample in samples { sample.original.places() == result.places }

  var whole = 0, places = 0
  for sample in samples {
    whole = max(whole, sample.original.number.whole_digits())
    places = max(places, sample.original.places())
  }

  Digits { whole, places }
}

pub fn Digits.grown_by(self, more: Size) -> Digits { Digits { ..self, whole: @whole + more } }

pub fn Digits.total(self) -> Int { @whole + @places }

// The smallest decimal type that has these digits.
pub fn Digits.decimal(self) -> DecimalSize {
  DecimalSize { precision: max(@total(), 1), scale: @places }
}
