// Reads the rows of each tabular in a LaTeX file. Markup that isn't known is left in its cell, so
// that the cell isn't taken for a number.
import scan { Scanner }
import unicode
import ./marks
import ./printed { PrintedCell, PrintedRow }
import ./reading { Problem, Unreadable }

const opening = `\begin{tabular}`
const closing = `\end{tabular}`

pub fn is_latex(text: Str) -> Bool { text.contains(opening) }

// `loose_lines` are outside the tabulars, but look like rows of some other kind of table.
pub data Document { tables: List<List<PrintedRow>>, loose_lines: List<Int> }

pub fn read(text: Str) -> Document {
  source = without_comments(text)
  var tables = List<List<PrintedRow>>(), outside = "", rest = source[..], line = 1
  loop {
    (before, opened) = rest.cut_text(opening)
    outside.add(before)
    line += before.count("\n")
    (body, after) = (opened else break).cut_text(closing)
    if body.cut_text(opening) is (above, some(_)) {
      fail refusal(line + above.count("\n"), "this tabular is inside the one from line {line}")
    }

    rest = after else fail refusal(line, "this tabular isn't closed")
    tables.push(read_rows(body, line))
    outside.add("\n".repeat(body.count("\n")))
    line += body.count("\n")
  }

  var loose_lines = List<Int>()
  for at, loose in outside.lines() {
    if find_unescaped(loose, '&') is not none and printed.has_digit(loose) {
      loose_lines.push(at + 1)
    }
  }

  Document { tables, loose_lines }
}

fn refusal(line: Int, message: Str) -> Unreadable {
  Unreadable { problems: [Problem { line, message }] }
}

// A lone CR ends a line too, or a comment could hide the rest of the file.
fn without_comments(text: Str) -> Text {
  lines = text.lines().flat_map(line => line.split('\r').list())
  lines.map(line => line[..find_unescaped(line, '%') else line.size]).join("\n")
}

fn find_unescaped(line: Str, wanted: u8) -> Int? {
  var is_escaped = false
  for at, c in line.bytes {
    if c == wanted and not is_escaped { return at }
    is_escaped = c == '\\' and not is_escaped
  }

  none
}

fn read_rows(body: Str, first_line: Int) -> List<PrintedRow> {
  var source = scan.new(body), rows = List<PrintedRow>()
  lines = scan.LineIndex.new(body)
  _ = eat_between(edit source, "[", ']')  // The position.
  _ = eat_group(edit source)              // The columns' alignments.
  while not source.is_at_end() {
    term = read_cell(edit source)
    line = first_line + lines.line_at(source.offset()) - 1
    var row = PrintedRow {
      line,
      term: term.text,
      column_count: term.span - 1,
      cells: Map(),
      is_latex: true,
    }

    while source.eat("&") {
      cell = read_cell(edit source)
      row.fill(row.column_count + 1, as_printed(cell.text))
      row.column_count += cell.span
    }

    rows.push(row)
    _ = eat_token(edit source)  // The row's end, unless it's the last row and has none.
    _ = source.eat("*")
    skip_length(edit source)
  }

  rows
}

fn is_at_row_end(source: Scanner) -> Bool {
  var ahead = source
  source.rest.starts_with(`\`) and eat_token(edit ahead) is `\\` | `\tabularnewline`
}

data Cell { text: Text, span: Int }

// Reads up to the next & or the end of the row. Within braces, \\ only breaks the cell's own text.
fn read_cell(edit source: Scanner) -> Cell {
  var text = "", span = 1, depth = 0
  while not source.is_at_end() and not source.rest.starts_with("&") {
    if depth <= 0 and is_at_row_end(source) { break }
    token = eat_token(edit source)
    if skip_rule(edit source, token) { continue }
    if token == `\multicolumn` and eat_multicolumn(edit source) is some(wide) {
      text.add(wide.text)
      span += wide.span - 1
    } else {
      text.add(token)
      depth += nesting(token)
    }
  }

  Cell { text: unicode.trim(text).lines().map(line => line.trim()).join(" "), span }
}

// Typesetting replaces each known command with what it prints, so any that's left is unknown. The
// commands are taken from the source, since dropping a $ can make what looks like one, as in \$US5.
fn as_printed(source: Str) -> PrintedCell {
  text = as_typeset(source)
  has_unknown_command = commands_in(source).any(command => text.contains(command))
  PrintedCell { text, has_unknown_command }
}

// Takes math mode off a model's cell, and puts a superscript mark on the line. Any other
// superscript keeps its ^, so that a footnote or a power isn't read as more digits.
fn as_typeset(cell: Str) -> Text {
  if cell.count("$") % 2 != 0 or cell.count(`\(`) != cell.count(`\)`) { return cell }
  var text = Text(cell)
  for (markup, typeset) in replacements { text = text.replace(markup, typeset) }
  (base, raised) = text.cut('^')
  mark = (raised else "").split_in(ascii_set(`^{} `)).join("")
  if not mark.char_list().all(c => marks.is_symbol(c)) { return unicode.trim(text) }
  unicode.trim(base) + mark
}

// They're made in this order, so a command comes before any that's its prefix.
const replacements: [(Str, Str)] = [
  (`\(`, ""),
  (`\)`, ""),
  ("$", ""),
  (`\sym{`, `^{`),
  (`\ast`, "*"),
  (`\dagger`, "†"),
  (`\dag`, "†"),
  (`\ddagger`, "‡"),
  (`\ddag`, "‡"),
]

// A command is a backslash and letters, so \% and \\ aren't commands.
fn commands_in(cell: Str) -> Set<Text> {
  var source = scan.new(cell), commands = Set<Text>()
  loop {
    _ = source.eat_until('\\')
    if source.is_at_end() { return commands }
    token = eat_token(edit source)
    if token.get(1) is some(c) and c.is_letter() { commands.add(token) }
  }
}

// If the token begins a rule or a space, this skips its arguments and returns true.
fn skip_rule(edit source: Scanner, token: Str) -> Bool {
  match token {
    `\hline` => {}
    `\toprule` | `\midrule` | `\bottomrule` | `\addlinespace` => skip_length(edit source)
    `\cline` => _ = eat_group(edit source)
    `\cmidrule` => {
      skip_length(edit source)
      _ = eat_between(edit source, "(", ')')
      _ = eat_group(edit source)
    }
    else => return false
  }

  true
}

// Skips an argument such as [-1.8ex] or [\jot]. Anything else in brackets may be a term.
fn skip_length(edit source: Scanner) {
  var ahead = source
  length = eat_between(edit ahead, "[", ']') else return
  unit = length.trim_chars(ascii_set("0123456789+-., "))
  if units.has(unit) or unit.starts_with(`\`) { source = ahead }
}

const units: [Str] = ["pt", "pc", "in", "bp", "cm", "mm", "dd", "cc", "sp", "em", "ex", "px"]

// Each of the functions below consumes nothing if it returns none.

fn eat_multicolumn(edit source: Scanner) -> Cell? {
  var ahead = source
  span = try u32.of(try (try eat_group(edit ahead)).trim().to_int())
  _ = try eat_group(edit ahead)
  text = try eat_group(edit ahead)
  if span == 0 { return none }
  source = ahead
  Cell { text, span }
}

// Returns what's in the braces. They can't span cells, so a missing one hides no figures.
fn eat_group(edit source: Scanner) -> Text? {
  var ahead = source, text = "", depth = 1
  if not ahead.eat_token(`{`) { return none }
  loop {
    token = eat_token(edit ahead)
    if token is "" | "&" { return none }
    depth += nesting(token)
    if depth == 0 { break }
    text.add(token)
  }

  source = ahead
  text
}

fn eat_between(edit source: Scanner, left: Str, right: Ascii) -> Text? {
  var ahead = source
  if not ahead.eat_token(left) { return none }
  text = Text(ahead.eat_chars_while(c => c != Char(right) and c != '&'))
  if ahead.next() != Char(right) { return none }
  source = ahead
  text
}

// Returns a command, or else one character, or nothing at the end of the text.
fn eat_token(edit source: Scanner) -> Text {
  start = source.offset()
  if not source.eat(`\`) or source.eat_while(letters).is_empty() { _ = source.next() }
  source.text_since(start)
}

const letters = ascii_set_where(c => c.is_letter())

table nesting(token: Str) -> Int {
  `{`  => 1
  `}`  => -1
  else => 0
}
