// Builds the tests' inputs from words, as in `rehearsal_of("1 2.5", "float %.2f")`.
import ./formats { Format }
import ./journey { Chain, Sample }
import ./rehearsal { Rehearsal }
import ./value { Numeral }

pub fn chain_of(names: Str) -> Chain {
  names.words().map(name => Format.read(name) else panic("it's a format"))
}

// The first sample is on line 1, and a dash stands for an empty cell.
pub fn samples_of(numbers: Str) -> List<Sample> {
  var samples = List<Sample>()
  for at, text in numbers.words().list() {
    if text != "-" {
      samples.push(Sample { line: at + 1, original: Numeral.parse(text) })
    }
  }

  samples
}

pub fn rehearsal_of(numbers: Str, formats: Str) -> Rehearsal {
  Rehearsal.run(samples_of(numbers), chain_of(formats))
}
