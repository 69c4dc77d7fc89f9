// Reads the numbers in some columns of a CSV file.
import csv
import ./journey { Sample }
import ./value { Numeral }

pub data Invalid { message: Text }

// Returns the samples of each needed column, in order of their lines. An empty cell has none.
// `named` has the positions in `needed` of the fields that the verdict is about.
pub fn read_columns(text: Str, needed: [Text], named: [Int]) -> List<List<Sample>> {
  require every at in named { 0 <= at < needed.size }
  claim if succeeds { parse_columns(text, needed) returned result }

  // One value in any of those columns is enough.
  claim every parse_columns(_, _) returned parsed {
    succeeds == any at in named { parsed[at].size > 0 }
  }

  columns = parse_columns(text, needed) catch csv.ParseError(e) {
    fail Invalid { message: "line {e.line}: {e.kind.message()}" }
  }

  if named.all(at => columns[at].is_empty()) {
    fail Invalid { message: "the dataset has no values to rehearse" }
  }

  columns
}

// Whether the current row's cell in this column is empty, or is one of the samples.
spec fn has_cell(samples: [Sample], reader: csv.Reader, name: Text) -> Bool {
  reader.names.find(name) is some(position)
    and reader.row.get(position) is some(cell)
    and (cell.trim().is_empty()
      or samples.any(sample => sample.line == reader.line and sample.original.text == cell.trim()))
}

// The same, of every needed column in every row that has been read, apart from the header.
spec fn has_rows_so_far(columns: [List<Sample>], needed: [Text]) -> Bool {
  every csv.Reader.next(reader) returned has_row {
    if has_row and not reader.names.is_empty() {
      every at, name in needed { at < columns.size and has_cell(columns[at], reader, name) }
    }
  }
}

fn parse_columns(text: Str, needed: [Text]) -> List<List<Sample>> {
  // The text is read to its end, and no cell of a needed column is left out.
  claim if succeeds {
    result.size == needed.size and csv.named_reader(text) called and csv.Reader.next returned false
  }

  claim if succeeds { has_rows_so_far(result, needed) }

  var reader = csv.named_reader(text, ',')
  reader.rename_columns(name => name.trim())
  positions = needed.map(name => {
    reader.names.find(name) else fail Invalid { message: "there's no column named \"{name}\"" }
  })

  var columns = List.filled(needed.size, List<Sample>())
  while reader.next() {
    invariant has_rows_so_far(columns, needed)

    add_row(edit columns, reader, needed, positions)
  }

  columns
}

fn add_row(edit columns: List<List<Sample>>, reader: csv.Reader, needed: [Text], positions: [Int]) {
  proved require columns.size == needed.size, positions.size == needed.size
  proved require every at, name in needed { reader.names.find(name) == positions[at] }
  claim columns.size == needed.size
  claim every at, samples in old columns { samples.is_prefix_of(columns[at]) }
  claim if succeeds {
    every at, name in needed { has_cell(columns[at], reader, name) }
  }

  for at, position in positions {
    cell = reader.row[position].trim()
    if cell.is_empty() { continue }
    original = Numeral.parse(cell) catch e {
      fail Invalid { message: "line {reader.line}, column {needed[at]}: \"{cell}\" {e.message}" }
    }

    columns[at].push(Sample { line: reader.line, original })
  }
}
