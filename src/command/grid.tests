// Runs the command on grids whose cells are between commas or tabs.
import server/scenarios { CommandResult, run_command }
import ../main { star_options, usual_options, with_tool }

test "a grid's entries are checked, and its other figures are listed" with scenarios {
  with_tool(() => {
    input = """
      ,(1),(2)
      ,OLS,IV
      union,0.152***,0.210***
      ,(0.031),(0.140)
      married,--,0.081
      ,,(0.064)

      Controls,No,Yes
      Observations,"1,526","1,526"
      R2,0.31,0.28
      Standard errors in parentheses.

      """
    outcome = run_command("--grid se {star_options}", input: input)
    expect outcome.exit_code == 1
    expect outcome.stdout == """
      Line 3, column 2, union: impossible
        Contradiction:
          estimate 0.210         means 0.2095 to 0.2105
          standard error 0.140   means 0.1395 to 0.1405
          so the absolute ratio  must be 1.491 to 1.509
          but stars ***          means an absolute ratio of at least 2.575
        One change could remove this, to the estimate, the standard error or the stars.
        It would be explained if:
          - this entry and line 5, column 2 (married) have swapped the standard error
          - this entry and line 5, column 2 (married) have swapped the estimate and the stars
          - there should be no stars
          - the estimate should be 2.10 (a misplaced decimal point)
          - the estimate should be 21.0 (a misplaced decimal point)
          - the estimate should be 210 (a misplaced decimal point)
          - the standard error should be 0.00014 (a misplaced decimal point)
          - the standard error should be 0.0014 (a misplaced decimal point)
          - the standard error should be 0.014 (a misplaced decimal point)

      Not checked: line 9 (Observations), line 10 (R2).
      3 entries: 1 impossible, 2 possible.

      """
  })
}

test "a grid with tabs has its limits checked, and a swap found between models" with scenarios {
  with_tool(() => {
    input = """
      Table 3: Earnings
      Cohort\t1990\t2000
      \t(1)\t(2)
      training\t1,794.3***\t886.2*
      \t(472.1)\t(632.9)
      \t[553.8, 3,034.8]\t(-39.1;1,811.5)

      """
    outcome = run_command("--grid se,ci {usual_options}", input: input)
    expect outcome.exit_code == 1
    expect outcome.stdout == """
      Line 4, column 1, training: impossible
        Contradiction:
          confidence 95%            means a margin of 1.959 to 1.96 standard errors
          estimate 1,794.3          means 1794.25 to 1794.35
          lower limit 553.8         means 553.75 to 553.85
          so the standard error     must be 632.85 to 633.29
          but standard error 472.1  means 472.05 to 472.15
        One change could remove this, to the confidence or the standard error.
        It would be explained if:
          - this entry and line 4, column 2 have swapped the standard error

      Line 4, column 2, training: impossible
        Contradiction:
          estimate 886.2            means 886.15 to 886.25
          stars *                   means an absolute ratio of 1.644 to 1.96
          so the standard error     must be 452.11 to 539.09
          but standard error 632.9  means 632.85 to 632.95
        One change could remove this, to the standard error.
        It would be explained if:
          - this entry and line 4, column 1 have swapped the standard error

      Not checked: line 1 (Table 3: Earnings), line 2 (Cohort).
      2 entries: 2 impossible, 0 possible.

      """
  })
}

test "--ranges lists a grid's figures in a typed row's order, without a missing limit"
    with scenarios {
  with_tool(() => {
    input = """
      age,-0.453
      ,"[-0.702, .]"
      ,(3.57)

      """
    outcome = run_command("--grid ci,abs_ratio --confidence 1.96se --ranges", input: input)
    expect outcome.exit_code == 0
    expect outcome.stdout == """
      Line 1, column 1, age: possible
        estimate -0.453      means -0.4535 to -0.4525  narrowed: -0.4535 to -0.4525
        absolute ratio 3.57  means 3.565 to 3.575      narrowed: 3.565 to 3.575
        lower limit -0.702   means -0.7025 to -0.7015  narrowed: -0.7025 to -0.7015

      1 entry: 0 impossible, 1 possible.

      """
  })
}

test "a mark on a skipped p-value leaves the stars untested" with scenarios {
  with_tool(() => {
    input = """
      treated,0.300,0.300**,0.000
      ,(0.100),(0.140),(.)
      ,[0.04]**,[0.21],

      """
    outcome = run_command("--grid se,skip {star_options}", input: input)
    expect outcome.exit_code == 0
    expect outcome.stdout
      == "3 entries: 0 impossible, 1 possible, 2 with too few figures to test.\n"
  })
}

test "what isn't checked takes one line, and doesn't change the exit code" with scenarios {
  with_tool(() => {
    expect run_command("--grid se,t", input: ",1990\n,0.45\n,(0.10)\n,[4.5]\n\"N\nobs\",12\n")
      == CommandResult {
        stdout: "Not checked: line 1, line 5 (N\u{fffd}obs).\n1 entry: 0 impossible, 1 possible.\n",
      }
  })
}

test "pasted rows of a grid are listed, as are those in other digits" with scenarios {
  with_tool(() => {
    input = """
      a,0.50
      ,(0.10)
      b 0.50\t
      c\t0.50***
      \t(0.10)
      d\t０.５０
      \t(０.１０)
      Standard errors in parentheses.

      """
    expect run_command("--grid se {star_options}", input: input) == CommandResult {
      stdout: "Not checked: line 1 (a,0.50), line 2 (,(0.10)), line 3 (b 0.50), line 6 (d), line 7.\n1 entry: 0 impossible, 1 possible.\n",
    }
  })
}

test "a later panel's model numbers are listed, and aren't read as errors" with scenarios {
  with_tool(() => {
    input = """
      ,(1),(2)
      union,0.152***,0.210
      ,(0.031),(0.140)
      Observations,526,526

      ,(3),(4)
      union,0.081,0.300**
      ,(0.064),(0.140)
      ,(5),(6)
      union,0.250*,-0.020
      ,(0.140),(0.064)

      """
    expect run_command("--grid se {star_options}", input: input) == CommandResult {
      stdout: "Not checked: line 4 (Observations), line 6, line 9.\n6 entries: 0 impossible, 6 possible.\n",
    }
  })
}

test "model numbers under years are listed, but other whole numbers are errors" with scenarios {
  with_tool(() => {
    input = """
      ,1990,2000
      ,(4),(5)
      hours,50***,
      ,(4),
      pay,40***,10
      ,(12),(14)

      """
    expect run_command("--grid se {star_options}", input: input) == CommandResult {
      stdout: "Not checked: line 1, line 2.\n3 entries: 0 impossible, 3 possible.\n",
    }
  })
}

test "model numbers may be spelled loosely from (2) on, but only exactly from (1)" with scenarios {
  with_tool(() => {
    input = """
      ,(1),--,(2)
      pay,40***,,10
      ,(3),,(14)
      ,( 9 ),--,(010)
      hours,50***,,60***
      ,(01),,(02)

      """
    outcome = run_command("--grid se {star_options}", input: input)
    expect outcome.exit_code == 0
    expect outcome.stdout == "Not checked: line 4.\n4 entries: 0 impossible, 4 possible.\n"
  })
}

test "a --grid that can't be read is refused" with scenarios {
  with_tool(() => {
    outcome = run_command("good.csv --grid {each("''", "sd", "t,z")}")
    expect outcome.exit_code == 2 and outcome.stdout == ""
    expect outcome.stderr.starts_with("regcheck: --grid: ")
  })
}

test "a grid with a row that --grid doesn't name is refused" with scenarios {
  with_tool(() => {
    input = """
      ,(1),(2)
      treated,0.300***,0.300**
      ,(0.100),(0.140)
      ,[0.003],[0.032]

      """
    outcome = run_command("--grid se {star_options}", input: input)
    expect outcome.exit_code == 2
    expect outcome.stdout == ""
    expect outcome.stderr
      == "regcheck: line 2: this block has 2 bracketed rows, but --grid names 1\n"
  })
}

test "a grid with an error under no estimate is refused" with scenarios {
  with_tool(() => {
    input = """
      union,0.152***,0.210
      ,(0.031),(0.140)
      married,0.081,
      ,,(0.064)

      """
    outcome = run_command("--grid se {star_options}", input: input)
    expect outcome.exit_code == 2
    expect outcome.stdout == ""
    expect outcome.stderr == "regcheck: line 4, column 2: the standard error is under no estimate\n"
  })
}

test "a grid that lacks --stars is told to give just that" with scenarios {
  with_tool(() => {
    expect run_command("--grid se", input: "a,0.50***\n,(0.10)\n") == CommandResult {
      exit_code: 2,
      stderr: "regcheck: line 1: stars need their cutoffs: give --stars, such as \"* p<0.1, ** p<0.05\" or none\n",
    }
  })
}
