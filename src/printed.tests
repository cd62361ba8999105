import ./papers { Format, printed_row, read_lines }

fn cells_of(text: Str) -> List<Text> {
  read_separated(text).map(row => {
    "{row.line} {row.term}:{row.cells.map((column, cell) => " {column}={cell.text}").join("")}"
  })
}

test "tabs separate cells if the file has any, and otherwise commas" {
  expect cells_of("Table 1, Panel A\na\t1,234.5\t 0.20\u{a0}\r\n")
    == ["1 Table 1, Panel A:", "2 a: 1=1,234.5 2=0.20"]
  expect cells_of("\u{feff}\na,\"1,234.5\",0.20\n") == ["2 a: 1=1,234.5 2=0.20"]
}

test "a model's cell of only dashes is empty" {
  expect cells_of("-,{each("", "-", "---", "\u{2013}", "\u{2014}", "\u{2212}")},-1\n")
    == ["1 -: 2=-1"]
}

test "broken quoting is refused" {
  expect read_separated("a,1\nb,\"2\n") fails Unreadable { problems: [Problem { line: 2, .. }] }
  dittos = "\"a\nb\",\",1\nc,\",2\n".replace(",", each(",", "\t"))
  expect read_separated(dittos) fails Unreadable { problems: [Problem { line: 2, .. }] }
}

// Returns the lines of each block, and then those of the strays.
fn lines_of(rows: [Str]) -> (List<List<Int>>, List<Int>) {
  Arrangement { blocks, strays } = arrange(read_separated(rows.join("\n")))
  (blocks.map(block => block.map(row => row.line)), strays.map(row => row.line))
}

test "a block is a row with a number, and all the bracketed rows that follow" {
  expect lines_of(["a,0.4**,x", ",(0.1),", ",0.3,[0.2]", ",1,", ",(.),"])
    == ([[1, 2, 3], [4, 5]], [])
}

test "a blank row doesn't end a block, but a heading does" {
  expect lines_of(["a,0.4", each("", ",", " ,--"), ",(0.1)"]) == ([[1, 3]], [])
  expect lines_of(["a,0.4", "Panel B,", ",(0.1)"]) == ([], [1, 3])
}

test "a row is a stray if it's in no block, and a model's cell has a digit" {
  expect lines_of([
    ",(4),(5)", ",OLS,2SLS", ",(a),(0.1)", "Table 2,No,Yes", "N,12,12", "se,(1),(2)",
  ]) == ([], [1, 2, 3, 5, 6])
}

test "a row with nothing but a term is a stray if that has a digit" {
  expect lines_of(["Table 2", "Panel A,,", "b 0.50,--,", "Model 2,,Yes"]) == ([], [1, 3])
}

test "a row that numbers the models from (1) is ignored, unless it's miscounted or marked" {
  expect lines_of(["Cohort,1990,,2000", each(",(1),(2),(3)", ",(1),,(2)")]) == ([], [1])
  expect lines_of(["a,15,25", each(",(2),(1)", ",(1),(1)", ",(2),(4)", ",,(2)", ",(1)*,(2)")])
    == ([[1, 2]], [])
}

test "a row that counts on from 2 or more is a stray, and ends a block" {
  numbers = each(
    ",(2),(3)",
    ",(9),--,(10)",
    ",( 3 ),(04)",
    `,(999),"(1,000)"`,
    ",(99999999999999999999),(100000000000000000000)",
  )
  expect lines_of(["a,15,25", numbers, ",[5],[6]"]) == ([], [1, 2, 3])
  expect lines_of(["a,15,25", ",[5],[6]", numbers, ",[5],[6]"]) == ([[1, 2]], [3, 4])
}

test "the numbers from (1) have to be spelled exactly, and one of them is enough" {
  expect lines_of(["a,15,25", ",(1),"]) == ([], [1])
  expect lines_of(["a,15,25", each(",(01),(02)", ",(1),( 2 )", ",(0),(1)")]) == ([[1, 2]], [])
}

test "a row that only nearly counts on is in its block" {
  errors =
    each(",[3],[4]", ",(3.0),(4.0)", ",(0.3),(0.4)", ",(3),(4)*", ",(3),(4),(.)", ",(3e1),(4e1)")
  expect lines_of(["a,15,25", errors]) == ([[1, 2]], [])
}

// A numbering leaves the model at `gap` without a number, if there is one.
type Piece = block | observations | years | blank | heading | numbering(first: First, gap: Gap)
type First = u64 where it >= 1
type Gap = Int where 0 <= it <= 3

test "however the panels number their models, the entries are just the paper's own" (
  pieces: List<Piece>,
  format: Format,
) {
  var rows = List<List<Text>>(), entry_lines = List<Int>(), listed = List<Int>()
  for piece in pieces + [Piece.block] {
    line = rows.size + 2
    match piece {
      :block => {
        rows.append([["x", "0.5***", "", ""], ["", "(0.1)", "", ""]])
        entry_lines.push(line)
      }
      :observations => rows.push(["N", "526", "526", "526"])
      :years => rows.push(["", "1990", "2000", "2010"])
      :blank => rows.push(["", "", "", ""])
      :heading => rows.push(["Panel B", "", "", ""])
      :numbering(first, gap) => {
        var cells = List.filled_by(if gap < 3 { 2 } else { 3 }, at => "({i128(first) + i128(at)})")
        if gap < 3 { cells.insert(gap, "--") }
        rows.push([Text("")] + cells)
      }
    }

    if piece is not :block | :blank | :heading | :numbering(1, _) { listed.push(line) }
  }

  found = read_lines(rows.map(cells => printed_row(format, cells)), format)
  expect found.entries.map(placed => placed.line) == entry_lines
  expect found.unchecked.map(row => row.line) == listed
}

test "whole numbers are errors, unless they could be the models' numbers" {
  errors = [each(0..6), each(0..6), each(0..6)].filter(error => error < 5)
  if errors.is_empty() { return }
  top = "x{",9".repeat(errors.size)}"
  under = errors.map(error => ",({error})").join("")
  found = read_lines([top, under, "y,0.5", ",(0.1)"], :commas)
  numberings: List<List<Int>> = [[1], [1, 2], [1, 2, 3], [2, 3], [2, 3, 4], [3, 4]]
  expect found.entries.count(placed => placed.term == "x")
    == if numberings.has(errors) { 0 } else { errors.size }
}
