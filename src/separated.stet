// Splits a file whose cells are between commas or tabs.
import csv
import unicode
import ./reading { Problem }

// Returns the trimmed cells of the next row, and fails with a Problem if its quoting is broken.
pub fn next_row(edit reader: csv.Reader, separator: csv.Separator) -> List<Text>? {
  has_row = reader.next() catch bad {
    fail Problem { line: bad.line, message: "{bad.kind.message()}" }
  }

  if not has_row { return none }

  // Two ditto marks make valid CSV, with the rows between them in one cell.
  for at, cell in reader.row {
    if cell.has(separator) and (cell.has('\n') or cell.has('\r')) {
      fail Problem {
        line: reader.line + reader.row[..at].sum(earlier => earlier.count("\n")),
        message: "a quoted cell has both a line break and a separator: is its quote a ditto mark?",
      }
    }
  }

  reader.row.map(cell => Text(unicode.trim(cell)))
}
