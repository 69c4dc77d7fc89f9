// Builds the tests' inputs from words, as in `journeys_of("1 2.5", "float %.2f")`.
import ./formats { Format }
import ./journey { Chain, Journey, Sample }
import ./value { Numeral }

pub fn chain_of(names: Str) -> Chain {
  names.words().map(name => Format.read(name) else panic("it's a format"))
}

// The first sample is on line 1.
pub fn samples_of(numbers: Str) -> List<Sample> {
  var samples = List<Sample>()
  for text in numbers.words() {
    samples.push(Sample { line: samples.size + 1, original: Numeral.parse(text) })
  }

  samples
}

pub fn journeys_of(numbers: Str, formats: Str) -> List<Journey> {
  samples_of(numbers).map(sample => Journey.rehearse(sample, chain_of(formats)))
}
