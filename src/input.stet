// What plans and traces have in common: both are CSV with a header row.
import csv

// A mistake in an input file, in words for the user.
pub data Invalid { message: Text }

pub fn invalid_line(line: Int, message: Str) -> Invalid {
  Invalid { message: "line {line}: {message}" }
}

// Passes each row to `handle`, with its line number. The `optional` columns may be left out. An
// unknown column is refused, since it may be a misspelling of one of those.
pub fn each_row<T: csv.Csv + Owned>(
  text: Str,
  optional: [Str],
  handle: fn(Int, take T) fails Invalid,
) fails Invalid {
  options = csv.RecordOptions { allow_missing: optional, trim_cells: true }
  {
    var reader = csv.named_reader(text, ',')
    reader.rename_columns(name => copy name.trim())
    check_header(reader.names, csv.column_names<T>(), optional)
    while reader.next() { handle(reader.line, reader.decode<T>(options)) }
  } catch e {
    fail match e {
      csv.ParseError(error) => invalid_line(error.line, "{error.kind.message()}")
      csv.RecordError(error) => invalid_line(error.line, "{error.column}: {error.message}")
      Invalid(invalid) => invalid
    }
  }
}

fn check_header(found: [Text], known: [Text], optional: [Str]) {
  if known.first_where(name => not found.has(name) and not optional.has(name)) is some(name) {
    fail Invalid { message: "the header has no column \"{name}\"" }
  }

  if found.first_where(name => not known.has(name)) is some(name) {
    fail Invalid { message: "the header has an unknown column \"{name}\"" }
  }
}
