// Tests how a file is refused, whichever reader has it.
import ./grid
import ./helpers { refusal, usual }
import ./sheet

test "whichever cutoff is missing, a grid is told of its option, and a typed row of its column too" {
  settings = Settings {
    stars: each("", "* p<0.1", "* t>1.645"),
    confidence: each("", "95%", "1.96se"),
    freedom: each("", "normal"),
  }

  typed = refusal(() => sheet.read("estimate,lower,upper\n0.5*,0.1,0.9", settings))
  layout = grid.read_layout("ci")
  in_grid = refusal(() => grid.read("a,0.5*\n,[0.1; 0.9]", layout, settings))
  has_level = settings.stars == "* p<0.1" or settings.confidence == "95%"
  (option, column) = if has_level and settings.freedom.is_empty() {
    ("--df", "df")
  } else if settings.confidence.is_empty() {
    ("--confidence", "confidence")
  } else if settings.stars.is_empty() {
    ("--stars", "star_cutoffs")
  } else {
    expect typed.is_empty() and in_grid.is_empty()
    return
  }

  [message] = typed else panic("a cutoff is missing")
  expect message.contains(": give {option} or a {column} column, such as ")
  expect in_grid == [message.replace("line 2:", "line 1:").replace(" or a {column} column", "")]
}

// Changes one byte of a valid file, or cuts the file short there.
test "a damaged grid is refused or read, and never causes a panic" (position: u16, byte: u8?) {
  var input = copy each(
    "a,\"1,234.5**\",--\n,\"[1,000.1; 1,400]\",\n,[0.04]†,\nN,12,12\n",
    `1 & \begin{tabular}[t]{lc}\cmidrule[1pt](lr){1-2} é & \multicolumn{2}{c}{$-$0.4\sym{*}} \\[1em]`
      + ` & \([-1, 0]\) & \\ & [0.04] & \end{tabular}%`,
  ).bytes
  at = Int(position) % input.size
  if byte is some(other) { input[at] = other } else { input.truncate(at) }
  found = grid.read(input.utf8_lossy(), grid.read_layout("ci,skip"), usual) catch Unreadable(e) {
    expect not e.problems.is_empty()
    return
  }

  expect not found.entries.is_empty()
}
