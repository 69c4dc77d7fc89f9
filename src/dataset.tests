fn cells(text: Str, needed: [Text]) -> Text {
  read_columns(text, needed, List.filled_by(needed.size, at => at))
    .map(column => column.map(sample => "{sample.line}:{sample.original.text}").join(" "))
    .join(" | ")
}

test "columns are found by name, and the others aren't read as numbers" {
  expect cells("a,note,b\n1,hello,2.50\n007,,4\n", ["b", "a"]) == "2:2.50 3:4 | 2:1 3:007"
}

test "spaces and empty cells are left out" {
  expect cells("a, b\n 1 , \n,2\n", ["a", "b"]) == "2:1 | 3:2"
}

test "a sample's line is the one where its row starts" {
  expect cells("\u{feff}a,note\r\n\"1\",\"two\r\nlines\"\r\n\r\n2,x", ["a"]) == "2:1 5:2"
}

test "a mistake is reported with its place" {
  expect cells("a\n1\nNaN\n", ["a"]) fails Invalid {
    message: `line 3, column a: "NaN" isn't a decimal number`,
  }

  expect cells(each("", "b\n1\n"), ["a"]) fails Invalid { message: `there's no column named "a"` }
  expect cells(each("a\n1,000\n", "a,a\n1,2\n", "a\n\"1\n"), ["a"]) fails Invalid { .. }
}
