import ./papers { Format, printed_row, read_lines }

test "a mark is split off the end of a cell" {
  (cell, bare, mark) = each(
    ("0.45 \u{2217}\u{2217}", "0.45", Mark.printed("**")),
    ("1e+05†", "1e+05", Mark.printed("†")),
    ("+0.45", "+0.45", Mark.absent),
  )
  expect without_mark(cell) == bare and at_end_of(cell) == mark
}

// Draws any command. Its q keeps it from being one that's known, or beginning like one.
data Command { letters: List<Letter>, setting: Setting }
type Letter = u8 where it.is_letter()
type Setting = bare | raised | in_sym | with_argument | in_multicolumn

fn Command.after(self, p_value: Str) -> Text {
  name = `\q` + @letters.map(letter => "{Char(letter)}").join("")
  match @setting {
    :bare => p_value + name
    :raised => "{p_value}$^\{{name}}$"
    :in_sym => "{p_value}\\sym\{{name}}"
    :with_argument => "{p_value}{name}\{a}"
    :in_multicolumn => "\\multicolumn\{1}\{c}\{{p_value}{name}}"
  }
}

// None of these has a mark or an unknown command.
table PValue | text: Str {
  plain      | "[0.07]"
  in_math    | `[\(<\)0.1]$^{}$`
  empty_sym  | `[0.07]\sym{}`
  percent    | `[7\%]`
  dollars    | `[\$US5, \$US7]`
  two_lines  | `[0.07]{\\ns}`
  one_dollar | `[\$5]`
}

// Returns the marks of two entries side by side, with none for unknown stars. Only the first has
// `own_mark`, and `skipped` in one of its two skip cells.
fn marks_with(skipped: Str, own_mark: Str, format: Format) -> List<Text?> {
  rows: List<List<Text>> = [
    ["a", "0.18{own_mark}", "0.18"],
    ["", "[0.5]", "[0.5]"],
    ["", "(0.10)", "(0.10)"],
    ["", skipped, "[0.5]"],
  ]
  lines = rows.map(cells => if format == :latex {
    cells.join("&") + `\\`
  } else {
    printed_row(format, cells)
  })

  read_lines(lines, format, "skip,se,skip").entries
    .map(placed => placed.entry.stars.map(stars => Text(stars.mark() else "")))
}

test "in LaTeX, any unknown command in a skip cell stands in for a mark that's missing" (
  p_value: PValue,
  command: Command?,
  has_own_mark: Bool,
  format: Format,
) {
  own_mark = Text(if has_own_mark { "*" } else { "" })
  skipped = if command is some(drawn) { drawn.after(p_value.text) } else { Text(p_value.text) }
  may_be_marked = format == :latex and command is not none and not has_own_mark
  expect marks_with(skipped, own_mark, format) == [if may_be_marked { none } else { own_mark }, ""]
}

test "no known mark is lost from a skip cell, whatever else is in it" {
  mark = each(`*`, `$^\ast$`, `\sym{\dag}`, `$^{\dagger}$`, `\(^\ddagger\)`, `\ddag`)
  expect marks_with(each(PValue.all).text + mark, "", :latex) == [none, ""]
}
