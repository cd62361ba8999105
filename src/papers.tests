// Prints grids for other tests, in each format that a paper may have.
import ./grid
import ./helpers { usual }
import ./reading { Reading }

pub type Format = commas | tabs | latex

// Prints a row on one line. In LaTeX, its figures are in math mode, with their stars raised.
pub fn printed_row(format: Format, cells: [Text]) -> Text {
  match format {
    :commas => cells.map(cell => "\"{cell}\"").join(",")
    :tabs => cells.join("\t")
    :latex => {
      figures = cells[1..].map(cell => {
        stars = "*".repeat(cell.count("*"))
        if cell.is_empty() { "" } else { "${cell.trim_suffix(stars)}^\{{stars}}$" }
      })

      ([cells[0]] + figures).join(" & ") + ` \\`
    }
  }
}

// Makes the lines a table, with one more line above them and one below.
pub fn as_table(lines: [Text], format: Format) -> List<Text> {
  if format != :latex { return [Text("")] + lines + [Text("")] }
  [Text(`\begin{tabular}{lccc}`)] + lines + [Text(`\end{tabular}`)]
}

// Reads lines that were printed in this format. The first is line 2 of the file.
pub fn read_lines(lines: [Text], format: Format, names: Str = "se") -> Reading {
  grid.read(as_table(lines, format).join("\n"), grid.read_layout(names), usual)
}
