import ./comparisons { Comparison }
import ./helpers { chain_of, samples_of }

fn best(
  numbers: Str,
  planned: Str,
  offered: [Str],
  identifier: Bool = false,
  compared: [Str] = [],
  fixed: [Int] = [],
  headroom: Headroom? = none,
) -> Text {
  comparisons = compared.map(text => Comparison.read(text) else panic("it's a comparison"))
  field = Field { column: "x", formats: chain_of(planned), identifier, comparisons, headroom }
  offers = offered.map(name => Offer.read(name) else panic("it's an offer"))
  (fields, columns) = ([field], [samples_of(numbers)])
  fixed_stages = FixedStages { positions: fixed }
  advice = Advice.find(columns[0], field, offers, fixed_stages, Originals { fields, columns })
  match advice.choice {
    :recommended(chosen) => "{chosen}"
    :none_offered => "none"
    :no_open_storage => "fixed"
  }
}

test "the narrowest offer that passes wins, wherever it's listed" {
  offered: [Str] = ["text", "double", "decimal(9,2)", "float", "int16"]
  expect best("1 2", "double %.2f", offered) == "int16"
  expect best("1 19.99", "double %.2f", offered) == "float"
  expect best("1 1234567.89", "double %.2f", offered) == "decimal(9,2)"
  expect best("1 12345678.91", "double %.2f", offered) == "double"
  expect best("1 12345678.91", "double", offered) == "text"
}

test "a tie goes to the offer that's listed first" {
  expect best("1", "double", ["float", "int32"]) == "float"
  expect best("1", "double", ["int32", "float"]) == "int32"
}

test "the last of many values can rule an offer out" {
  expect best("{"1 ".repeat(1000)}128", "double", ["int8", "int16"]) == "int16"
}

test "no storage type makes up for a planned export" {
  expect best("0.125", "double %.2f", ["float", "text"]) == "none"
  expect best("0.125", "double %.2f", ["float", "double %g"]) == "double %.6g"
}

test "an offer that merges identifiers is refused" {
  expect best("007 7", "double", ["int8", "text"]) == "int8"
  expect best("007 7", "double", ["int8", "text"], identifier: true) == "text"
}

test "an offer that respells an identifier is refused" {
  numbers = "1 {each("+7", "12E3", "1.50", ".5", "6.", "-0")}"
  expect best(numbers, "double", ["float", "text"]) == "float"
  expect best(numbers, "double", ["float", "text"], identifier: true) == "text"
}

test "the last of many values can change a comparison" {
  many = "1 ".repeat(1100)
  expect best("{many}0.7", "double %g", ["float", "text"], compared: [">= 0.7"]) == "text"
  expect best("{many}0.7", "double %g", ["float", "text"], compared: ["<= 0.7"]) == "float"
}

test "a comparison is tried at a stage that the offer adds" {
  expect best("0.1", "%g", ["float", "text"], compared: ["== 0.1"]) == "text"
}

test "a field that's compared with itself never changes its answer" {
  expect best("0.1", "double %g", ["float", "text"], compared: ["== x", "> x", "< x"]) == "float"
}

test "nothing is recommended without values or offers" {
  expect best("", "double", ["int8"]) == "none"
  expect best("1", "double", []) == "none"
}

test "a fixed stage's damage and lost zeros count against every offer" {
  expect best("0.1", "text double", ["text"]) == "text"
  expect best("0.1", "text double", ["text"], fixed: [1]) == "none"
  expect best("007", "int8 text", ["text"], identifier: true, fixed: [0]) == "none"
  expect best("1e1 10", "int8 text", ["text"], identifier: true, fixed: [0]) == "none"
}

test "no offer is tried if no open stage has a storage type" {
  expect best("1", "double %g", ["int8"], fixed: [0]) == "fixed"
  expect best("1", "double %g", [], fixed: [0, 1]) == "fixed"
  expect best("1", "exact %g", ["int8"], fixed: [1]) == "fixed"
  expect best("1", "exact %g", ["int8"]) == "int8"
}

test "an answer that only changes at a fixed stage refuses no offer" {
  expect best("0.7", "float %g float %g", ["float", "text"], compared: [">= 0.7"], fixed: [0])
    == "text"
}

test "an open stage that passes on a fixed stage's changed answer refuses the offer" {
  expect best("0.7", "float text %g", ["text"], compared: [">= 0.7"], fixed: [0]) == "none"
}

test "a sized decimal is ordered by its size, and a tie goes to the one that's listed first" {
  expect best("1234567", "text", ["decimal", "int32"]) == "decimal(7,0)"
  expect best("1234567", "text", ["int32", "decimal"]) == "int32"
  expect best("12345678", "text", ["decimal", "int32"]) == "int32"
}

test "only a sized decimal is limited to 38 digits" {
  expect best("1e37", "text", ["decimal"]) == "decimal(38,0)"
  expect best("1e38", "text", ["decimal"]) == "none"
  expect best("1e38", "text", ["decimal", "decimal(39,0)"]) == "decimal(39,0)"
  expect best("1e999999999999999999 1e-999999999999999999", "text", ["decimal", "text"]) == "text"
}

test "an offer without room is passed over" {
  expect best("2147483000", "int32", ["int32", "int64"]) == "int32"
  expect best("2147483000", "int32", ["int32", "int64"], headroom: 1) == "int64"
  expect best("{"1 ".repeat(1100)}13", "int8", ["int8", "int16"], headroom: 1) == "int16"
}

test "a sized decimal includes the headroom, which counts toward its 38 digits" {
  expect best("19.99", "text", ["decimal"], headroom: 2) == "decimal(6,2)"
  expect best("0", "text", ["decimal"], headroom: 2) == "decimal(2,0)"
  expect best("1e19", "text", ["decimal"], headroom: 18) == "decimal(38,0)"
  expect best("1e20", "text", ["decimal"], headroom: 18) == "none"
}

test "an offer is judged for room by its type alone" {
  expect best("100", "int8 %.1g int8", ["int16"], fixed: [0], headroom: 2) == "int16"
}
