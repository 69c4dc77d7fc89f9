import ./formats { Format }
import ./helpers { samples_of }
import ./rehearsal { Rehearsal }

fn sized(numbers: Str) -> Text {
  "{Format.storage(:decimal(Digits.of(samples_of(numbers)).decimal()))}"
}

test sized {
  "19.99 1250.00"                              => "decimal(6,2)"
  "1.50e1 -007 1e3"                            => "decimal(5,1)"
  "0.0250 1e-3"                                => "decimal(4,4)"
  "0 -000 0e9"                                 => "decimal(1,0)"
  "0.00"                                       => "decimal(2,2)"
  "1e999999999999999999 1e-999999999999999999" => "decimal(1999999999999999999,999999999999999999)"
}

test "a sized decimal preserves its values" (values: [(i16, u8, i8); 3]) {
  samples = samples_of(values.map(((whole, part, power)) => "{whole}.{part}e{power}").join(" "))
  chain: List<Format> = [:storage(:decimal(Digits.of(samples).decimal()))]
  expect Rehearsal.run(samples, chain).preserves_all()
}
