// An entry's significance mark: what one looks like, and how the entry's cells settle it.
import unicode

// A mark is `unknown` if the paper may have one that wasn't read. The stars then aren't tested.
pub type Mark = absent | printed(Text) | unknown

// Returns the mark as it would be typed in the stars column.
pub fn Mark.text(self) -> Text {
  match self {
    :absent => ""
    :printed(text) => text
    :unknown => "?"
  }
}

pub fn in_stars_column(cell: Str) -> Mark {
  claim (result == :unknown) == (cell == "?")

  if cell == "?" { :unknown } else { spelled(cell) }
}

// Two of an entry's cells disagree about its mark.
pub data TwoMarks { first: Mark, second: Mark }

pub fn TwoMarks.words(self) -> Text { "two different marks, {@first.text()} and {@second.text()}" }

// Takes in one of the entry's figures. Any of them may end with its mark, or repeat it.
pub fn Mark.with_figure_cell(self, cell: Str) -> Mark {
  attached = at_end_of(cell)
  if attached == :absent { return self }
  if self != :absent and self != attached { fail TwoMarks { first: self, second: attached } }
  attached
}

// Takes in one of a grid's `skip` cells, once all the figures are in. Missing a mark there would
// accuse the author of losing it. So one anywhere in the cell counts, and so does an unknown LaTeX
// command, which may spell one, unless the entry has its own.
pub fn Mark.with_skipped_cell(self, cell: Str, has_unknown_command: Bool) -> Mark {
  if has_mark_anywhere(cell) or (has_unknown_command and self == :absent) { :unknown } else { self }
}

// A plus before a number is a sign.
fn has_mark_anywhere(cell: Str) -> Bool {
  chars = cell.char_list()
  for at, c in chars {
    is_sign = c == '+' and chars.get(at + 1) is some('0'..='9' | '.')
    if is_symbol(c) and not is_sign { return true }
  }

  false
}

pub fn without_mark(cell: Str) -> Str { unicode.trim(cell[..mark_start(cell)]) }

fn at_end_of(cell: Str) -> Mark { spelled(cell[mark_start(cell)..]) }

fn mark_start(cell: Str) -> Int {
  cell.size - leading_symbol_bytes(cell.char_list().reversed())
}

// Splits a piece of a table's note, such as "** p<0.05", into its mark and the rest.
pub fn split_leading(text: Str) -> (Mark, Str) {
  size = leading_symbol_bytes(text.char_list())
  (spelled(text[..size]), unicode.trim(text[size..]))
}

fn leading_symbol_bytes(chars: [Char]) -> Int {
  count = chars.find_where(c => not is_symbol(c)) else chars.size
  chars[..count].sum(c => c.utf8_size())
}

// Text that's copied from a PDF often has the asterisk operator in place of an asterisk.
fn spelled(text: Str) -> Mark {
  if text.is_empty() { :absent } else { :printed(text.replace("\u{2217}", "*")) }
}

// A mark is a run of these.
pub fn is_symbol(c: Char) -> Bool { c is '*' | '\u{2217}' | '+' | '†' | '‡' }
