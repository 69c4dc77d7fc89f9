// Reads the numbers in some columns of a CSV file.
import csv
import ./journey { Sample }
import ./value { Numeral }

pub data Invalid { message: Text }

// Returns the samples of each named column, in order of their lines. An empty cell has none.
pub fn read_columns(text: Str, names: [Text]) -> List<List<Sample>> {
  parse_columns(text, names) catch csv.ParseError(e) {
    fail Invalid { message: "line {e.line}: {e.kind.message()}" }
  }
}

fn parse_columns(text: Str, names: [Text]) -> List<List<Sample>> {
  var reader = csv.named_reader(text, ',')
  reader.rename_columns(name => name.trim())
  positions = names.map(name => {
    reader.names.find(name) else fail Invalid { message: "there's no column named \"{name}\"" }
  })

  var columns = List.filled(names.size, List<Sample>())
  while reader.next() {
    for at, position in positions {
      cell = reader.row[position].trim()
      if cell.is_empty() { continue }
      original = Numeral.parse(cell) catch e {
        fail Invalid { message: "line {reader.line}, column {names[at]}: \"{cell}\" {e.message}" }
      }

      columns[at].push(Sample { line: reader.line, original })
    }
  }

  columns
}
