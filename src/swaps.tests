import ./helpers { usual }
import ./sheet

// Reads lines of table,model,term,estimate,se,ratio, and lists each row's mix-ups after its line.
fn explained(lines: [Str]) -> List<Text> {
  entries = sheet.read("table,model,term,estimate,se,ratio\n{lines.join("\n")}", usual).entries
  found = find(entries, entries.map(placed => placed.entry.is_possible()))
  List
    .filled_by(
      entries.size,
      at => found[at].map(one => "{entries[at].line}: {one.description(entries, at)}"),
    )
    .flat_map(texts => texts)
}

// These tests mix up three entries: 0.453*** 0.127 3.57, -0.081 0.064 -1.27 and 1.920** 0.850 2.26.
test "errors that are swapped between two rows are found, even with a row between them" {
  expect explained([
    "1,1,a,0.453***,0.850,3.57", "1,1,b,-0.081,0.064,-1.27", "1,1,c,1.920**,0.127,2.26",
  ])
    == [
      "2: this line and line 4 (c) have swapped the standard error",
      "4: this line and line 2 (a) have swapped the standard error",
    ]
}

test "an estimate takes its stars with it" {
  expect explained(["1,1,a,-0.081,0.127,3.57", "1,1,b,0.453***,0.064,-1.27"])[0]
    == "2: this line and line 3 (b) have swapped the estimate and the stars"
}

test "a swap may cross models, but not tables" {
  (first, second) = ("a,0.453***,0.850,3.57", "a,1.920**,0.127,2.26")
  expect explained(["1,1,{first}", "1,2,{second}"]).size == 2
  expect explained(["1,1,{first}", "2,1,{second}"]).is_empty()
}

test "a swap isn't offered if it would leave the other row impossible" {
  expect explained([
    "1,1,a,0.453***,0.850,3.57", "1,1,b,-0.081,0.064,-1.27", "1,1,c,1.920**,0.127,2.46",
  ]).is_empty()
}

test "a column that has slipped by a row is found" {
  expect explained([
    "1,1,a,0.453***,0.064,3.57", "1,1,b,-0.081,0.850,-1.27", "1,1,c,1.920**,0.333,2.26",
  ])
    == [
      "3: a column has shifted, and the standard error of line 2 (a) should be here",
      "4: a column has shifted, and the standard error of line 3 (b) should be here",
    ]
}

test "a mark that the other row's cutoffs don't have can't be swapped in" {
  entries = sheet.read("t,star_cutoffs\n1.0†,† t>1.96\n3.0,* t>1.96\n", usual).entries
  expect find(entries, [false, false]).all(found => found.all(one => not one.bundle.has(:stars)))
}

test "a row that may be fixed loses that excuse when it's given another's error" {
  entries = sheet.read("estimate,se\n3.000,(0.000)\n0.200***,(0.500)\n", usual).entries
  expect find(entries, [true, false])
    .all(found => found.all(one => not one.bundle.has(:figure(:error))))
}
