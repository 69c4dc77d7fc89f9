test "a format reads back from its name" (format: Format) {
  expect Format.read("{format}") == format
}

test "the usual variations are read" {
  expect Format.read("%g") == :export(:printf(:general, 6))
  expect Format.read("decimal(9, 2)") == :storage(:decimal(FixedPoint { precision: 9, scale: 2 }))
}

test "anything else is refused" {
  expect Format.read(each("", "real", "int128", "decimal(9)", "decimal(0,0)", "decimal(2,3)"))
    is none
  expect Format.read(each("%n", "%s", "%.f", "%.-1f", "%.*f", "%.2ff", "%8.2f", ".2f")) is none
}
