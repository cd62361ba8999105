// Checks each row, and writes the report that an editor reads.
import printf
import ./sheet { Row }

pub data Report { text: Text, impossible_count: Int }

pub fn check(rows: [Row]) -> Report {
  claim result.impossible_count == rows.count(row => not row.entry.is_possible())

  var text = "", impossible_count = 0
  for row in rows {
    if row.entry.is_possible() { continue }
    impossible_count += 1
    text.add("{heading(row)}: impossible\n\n")
  }

  text.add(
    "{rows.size.with_noun("entry", "entries")}: {impossible_count} impossible, {rows.size - impossible_count} possible.\n"
  )
  Report { text, impossible_count }
}

fn heading(row: Row) -> Text {
  labels = [row.table_name, row.model, row.term].filter(label => not label.is_empty())
  if labels.is_empty() { return "Line {row.line}" }
  printf.replace_control_chars("Line {row.line}, {labels.join(", ")}")
}
