// Runs the command on typed rows, to test how they're read.
import server/scenarios { CommandResult, run_command, write_file }
import ../main { star_options, with_tool }

test "a typed row's own cutoffs and marks are read, in any spelling" with scenarios {
  with_tool(() => {
    input = """
      term,coef,se,stars,star_cutoffs,df
      Panel A,,,,,
      a,0.210,0.100,*,,8
      b,0.210,0.100,?,,
      c,0.180,(0.100)†,,† t>1.645; * t>1.96,
      d,0.210∗∗,0.100,**,,

      """
    write_file("t.csv", input)
    outcome = run_command("t.csv {star_options}")
    expect outcome.exit_code == 0
    expect outcome.stdout
      == "4 entries: 0 impossible, 3 possible, 1 with too few figures to test.\n"
  })
}

test "a typed row that lacks --stars is told of its column too" with scenarios {
  with_tool(() => {
    input = """
      term,estimate,se
      union,0.45**,0.10

      """
    outcome = run_command("", input: input)
    expect outcome.exit_code == 2
    expect outcome.stdout == ""
    expect outcome.stderr.contains("give --stars or a star_cutoffs column")
  })
}

test "two ditto marks are refused, and don't swallow a row" with scenarios {
  with_tool(() => {
    input = """
      table,term,estimate,se,t
      T2,a,0.50***,0.10,5.0
      ",b,0.50***,0.10,9.0
      ",c,0.50***,0.10,5.0

      """
    outcome = run_command(star_options, input: input)
    expect outcome.exit_code == 2 and outcome.stdout == ""
    expect outcome.stderr.starts_with("regcheck: line 3: a quoted cell")
  })
}

test "a quoted cell may have a line break, or a separator" with scenarios {
  with_tool(() => {
    input = "term,estimate,se,note\n\"log\nwage\",0.18*,0.10,\"men, full time\"\n"
    expect run_command(star_options, input: input)
      == CommandResult { stdout: "1 entry: 0 impossible, 1 possible.\n" }
  })
}
