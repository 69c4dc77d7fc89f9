// Builds the tests' inputs from words, as in `rehearsal_of("1 2.5", "float %.2f")`.
import json { Json }
import ./formats { Format }
import ./journey { Chain, Sample }
import ./rehearsal { Rehearsal }
import ./value { Numeral }

pub fn chain_of(names: Str) -> Chain {
  names.words().map(name => Format.read(name) else panic("it's a format"))
}

// The first sample is on line 1, and a dash stands for an empty cell.
pub fn samples_of(numbers: Str) -> List<Sample> {
  var samples = List<Sample>()
  for at, text in numbers.words().list() {
    if text != "-" {
      samples.push(Sample { line: at + 1, original: Numeral.parse(text) })
    }
  }

  samples
}

pub fn rehearsal_of(numbers: Str, formats: Str) -> Rehearsal {
  Rehearsal.run(samples_of(numbers), chain_of(formats))
}

// A plan as its user writes it, which may have mistakes. A key whose value is none is left out.
data PlanSource is Json {
  stages: List<Text>,
  fixed: List<Text>?,
  offered: List<Text>?,
  fields: List<FieldSource>,
}

pub data FieldSource is Json {
  column: Text,
  formats: List<Text>,
  identifier: Bool?,
  comparisons: List<Text>?,
  headroom: Int?,
}

// The JSON of a plan, as in `plan_of("db export", [field_of("price", "float %.2f")])`.
pub fn plan_of(
  stages: Str,
  fields: [FieldSource],
  fixed: Str? = none,
  take offered: List<Text>? = none,
) -> Text {
  json.encode(PlanSource {
    stages: words_of(stages),
    fixed: fixed.map(names => words_of(names)),
    offered,
    fields,
  })
}

pub fn field_of(
  column: Str,
  formats: Str,
  identifier: Bool? = none,
  take comparisons: List<Text>? = none,
  headroom: Int? = none,
) -> FieldSource {
  FieldSource { column, formats: words_of(formats), identifier, comparisons, headroom }
}

fn words_of(text: Str) -> List<Text> { text.words().map(word => copy word) }
