test "a format reads back from its name" (format: Format) {
  expect Format.read("{format}") == format
}

test "the usual variations are read" {
  expect Format.read("%g") == :export(:printf(:general, 6))
  expect Format.read("decimal(9, 2)") == :storage(:decimal(DecimalSize { precision: 9, scale: 2 }))
}

fn width_of(name: Str) -> Int {
  (Storage.read(name) else panic("it's a storage type")).width()
}

test width_of {
  "int8"          => 1
  "uint8"         => 1
  "int16"         => 2
  "uint16"        => 2
  "int32"         => 4
  "uint32"        => 4
  "float"         => 4
  "int64"         => 8
  "uint64"        => 8
  "double"        => 8
  "decimal(1,0)"  => 1
  "decimal(2,2)"  => 2
  "decimal(7,0)"  => 4
  "decimal(8,0)"  => 5
  "decimal(38,9)" => 20
}

test "text is wider than any other storage type" (storage: Storage) {
  expect storage is :text or storage.width() < Storage.text.width()
}

test "an unknown format is refused" {
  expect Format.read(
    each("", "real", "int128", "decimal", "decimal(9)", "decimal(0,0)", "decimal(2,3)")
  ) is none
  expect Format.read(each("%n", "%s", "%.f", "%.-1f", "%.*f", "%.2ff", "%8.2f", ".2f")) is none
}
