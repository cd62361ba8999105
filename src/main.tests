// These tests run the real main on a simulated machine.
import server/scenarios { CommandResult, run_command, start_command, write_file }

const good = "term,estimate,se,ratio\nschooling,0.45,(0.10),4.50\n"

fn with_tool(scene: fn()) {
  scenarios.run(main, autostart: false, files: [("good.csv", good)], scene)
}

test "a table that's possible exits with 0, from a file or from standard input" with scenarios {
  with_tool(() => {
    passed = CommandResult { stdout: "1 entry: 0 impossible, 1 possible.\n" }
    expect run_command("good.csv") == passed
    expect run_command(each("", "-"), input: good) == passed
  })
}

test "an impossible entry is named, and exits with 1" with scenarios {
  with_tool(() => {
    outcome = run_command("", input: "{good}tenure,0.45,0.10,3.10\n")
    expect outcome.exit_code == 1
    expect outcome.stdout == """
      Line 3, tenure: impossible
        Contradiction:
          estimate 0.45        means 0.445 to 0.455
          standard error 0.10  means 0.095 to 0.105
          so the ratio         must be 4.238 to 4.79
          but ratio 3.10       means 3.095 to 3.105
        One change could remove this, to the estimate, the standard error or the ratio.
        It would be explained if:
          - trailing zeros were added to the standard error 0.1

      2 entries: 1 impossible, 1 possible.

      """
  })
}

test "input that can't be read exits with 2, and gets no verdict" with scenarios {
  with_tool(() => {
    expect run_command("x")
      == CommandResult { exit_code: 2, stderr: "regcheck: \"x\": no such file or folder\n" }
    expect run_command("", input: "{good}a,O.45,,\nb,1,,\nc,1,?,\n") == CommandResult {
      exit_code: 2,
      stderr: "regcheck: line 3: the estimate \"O.45\" isn't a number\nregcheck: line 5: the standard error \"?\" isn't a number\n",
    }

    write_file("latin.csv", [u8(0xe9)])
    expect run_command("latin.csv")
      == CommandResult { exit_code: 2, stderr: "regcheck: the table isn't UTF-8 text\n" }
  })
}

test "a reader that goes away ends the tool with 141" with scenarios {
  with_tool(() => {
    process = start_command("good.csv")
    process.close_output()
    expect process.wait_for_exit(1m) == 141
  })
}

test "--ranges shows how the figures narrow one another" with scenarios {
  with_tool(() => {
    expect run_command("--ranges", input: "estimate,se,ratio\n0.45,0.1,4.5\n0.45,0.1,\n").stdout
      == """
        Line 2: possible
          estimate 0.45       means 0.445 to 0.455  narrowed: 0.445 to 0.455
          standard error 0.1  means 0.05 to 0.15    narrowed: 0.097 to 0.103
          ratio 4.5           means 4.45 to 4.55    narrowed: 4.45 to 4.55

        Line 3: too few figures to test

        2 entries: 0 impossible, 1 possible, 1 with too few figures to test.

        """
  })
}

const wages: [u8] = embed "../examples/wages.csv"

test "the README's example finds a swap and a wrong mark" with scenarios {
  with_tool(() => {
    write_file("wages.csv", wages)
    outcome =
      run_command("wages.csv --stars '* p<0.1, ** p<0.05, *** p<0.01' --confidence 95% --df normal")
    expect outcome.exit_code == 1
    expect outcome.stdout.lines().filter(line => line.starts_with("    - ")) == [
      "    - this line and line 4 (union) have swapped the standard error",
      "    - this line and line 3 (experience) have swapped the standard error",
      "    - the stars should be **",
    ]
    expect outcome.stdout.ends_with("6 entries: 3 impossible, 3 possible.\n")
  })
}

const usual_options = "--stars '* p<0.1, ** p<0.05, *** p<0.01' --confidence 95% --df normal"

fn run_with_limits(line: Str, options: Str = usual_options) -> CommandResult {
  run_command(options, input: "term,estimate,se,lower,upper\n{line}\n")
}

test "Student's t isn't offered if the stars and the limits need different degrees" with scenarios {
  with_tool(() => {
    // The stars need about 40 degrees of freedom at most, and the limits need hundreds.
    outcome = run_with_limits("tenure,0.2700**,(0.1000),0.0740,0.4660")
    expect outcome.exit_code == 1
    expect outcome.stdout == """
      Line 2, tenure: impossible
        Contradiction:
          estimate 0.2700        means 0.26995 to 0.27005
          standard error 0.1000  means 0.09995 to 0.10005
          so the absolute ratio  must be 2.698 to 2.702
          but stars **           means an absolute ratio of 1.959 to 2.576
        One change could remove this, to the stars.
        It would be explained if:
          - the stars should be ***

      1 entry: 1 impossible, 0 possible.

      """
  })
}

test "Student's t is offered if one number of degrees fits stars and limits" with scenarios {
  with_tool(() => {
    outcome = run_with_limits("tenure,0.2650**,(0.1000),0.0638,0.4662")
    expect outcome.exit_code == 1
    expect outcome.stdout == """
      Line 2, tenure: impossible
        Contradiction:
          confidence 95%             means a margin of 1.959 to 1.96 standard errors
          estimate 0.2650            means 0.26495 to 0.26505
          lower limit 0.0638         means 0.06375 to 0.06385
          so the standard error      must be 0.1026 to 0.10276
          but standard error 0.1000  means 0.09995 to 0.10005
        Contradiction:
          confidence 95%         means a margin of 1.959 to 1.96 standard errors
          estimate 0.2650        means 0.26495 to 0.26505
          lower limit 0.0638     means 0.06375 to 0.06385
          so the absolute ratio  must be 2.579 to 2.583
          but stars **           means an absolute ratio of 1.959 to 2.576
        No single change would remove this.
        It would be explained if:
          - the cutoffs came from Student's t, with 20 or more degrees of freedom

      1 entry: 1 impossible, 0 possible.

      """
  })
}

test "Student's t is offered even if it takes thousands of degrees" with scenarios {
  with_tool(() => {
    outcome = run_with_limits("tenure,5.000000***,(1.000000),3.038849,6.961151")
    expect outcome.exit_code == 1
    expect outcome.stdout == """
      Line 2, tenure: impossible
        Contradiction:
          confidence 95%               means a margin of 1.959 to 1.96 standard errors
          estimate 5.000000            means 4.9999995 to 5.0000005
          lower limit 3.038849         means 3.0388485 to 3.0388495
          so the standard error        must be 1.0005867 to 1.0010986
          but standard error 1.000000  means 0.9999995 to 1.0000005
        One change could remove this, to the confidence or the standard error.
        It would be explained if:
          - trailing zeros were added to the standard error 1
          - the cutoffs came from Student's t, with 20 or more degrees of freedom

      1 entry: 1 impossible, 0 possible.

      """
  })
}

test "lost stars beside an error of zero are listed, and counted apart" with scenarios {
  with_tool(() => {
    input = """
      term,estimate,se
      age,0.005,(0.000)
      size,0.005***,(0.000)
      base,0.000,(0.000)
      trend,0.001,(0.000)

      """
    outcome = run_command(usual_options, input: input)
    expect outcome.exit_code == 0
    expect outcome.stdout == """
      Line 2, age: possible only if fixed
        No positive standard error fits. Check that the paper fixed or dropped this coefficient.

      4 entries: 0 impossible, 1 possible, 1 possible only if fixed, 2 with too few figures to test.

      """
  })
}

test "what's possible only if fixed is listed in line order among the rest" with scenarios {
  with_tool(() => {
    input = """
      term,estimate,se,t
      age,-0.002,(0.000),
      schooling,0.132***,(0.055),2.40
      exposure,1.000,(0.000),

      """
    outcome = run_command(usual_options, input: input)
    expect outcome.exit_code == 1
    expect outcome.stdout == """
      Line 2, age: possible only if fixed
        No positive standard error fits. Check that the paper fixed or dropped this coefficient.

      Line 3, schooling: impossible
        Contradiction:
          ratio 2.40             means 2.395 to 2.405
          so the absolute ratio  must be 2.395 to 2.405
          but stars ***          means an absolute ratio of at least 2.575
        One change could remove this, to the stars.
        It would be explained if:
          - the stars should be **

      Line 4, exposure: possible only if fixed
        No positive standard error fits. Check that the paper fixed or dropped this coefficient.

      3 entries: 1 impossible, 0 possible, 2 possible only if fixed.

      """
  })
}

test "--ranges adds nothing to an entry that's possible only if fixed" with scenarios {
  with_tool(() => {
    input = """
      term,estimate,se,lower,upper
      share,0.5,,0.6,
      loading,0.5,-0.00,,

      """
    outcome = run_command("--confidence 95% --df normal{each("", " --ranges")}", input: input)
    expect outcome.exit_code == 0
    expect outcome.stdout == """
      Line 2, share: possible only if fixed
        No positive standard error fits. Check that the paper fixed or dropped this coefficient.

      Line 3, loading: possible only if fixed
        No positive standard error fits. Check that the paper fixed or dropped this coefficient.

      2 entries: 0 impossible, 0 possible, 2 possible only if fixed.

      """
  })
}

test "stars that are set by levels aren't tied to limits of 1.96 errors" with scenarios {
  with_tool(() => {
    options = "--stars '* p<0.1, ** p<0.05, *** p<0.01' --confidence 1.96se --df 30"
    expect run_with_limits("union,0.180*,(0.100),-0.016,0.376", options)
      == CommandResult { stdout: "1 entry: 0 impossible, 1 possible.\n" }
  })
}

const star_options = "--stars '* p<0.1, ** p<0.05, *** p<0.01' --df normal"

test "a grid's entries are checked, and its other figures are listed" with scenarios {
  with_tool(() => {
    input = """
      ,(1),(2)
      ,OLS,IV
      union,0.152***,0.210***
      ,(0.031),(0.140)
      married,--,0.081
      ,,(0.064)

      Controls,No,Yes
      Observations,"1,526","1,526"
      R2,0.31,0.28
      Standard errors in parentheses.

      """
    outcome = run_command("--grid se {star_options}", input: input)
    expect outcome.exit_code == 1
    expect outcome.stdout == """
      Line 3, column 2, union: impossible
        Contradiction:
          estimate 0.210         means 0.2095 to 0.2105
          standard error 0.140   means 0.1395 to 0.1405
          so the absolute ratio  must be 1.491 to 1.509
          but stars ***          means an absolute ratio of at least 2.575
        One change could remove this, to the estimate, the standard error or the stars.
        It would be explained if:
          - this entry and line 5, column 2 (married) have swapped the standard error
          - this entry and line 5, column 2 (married) have swapped the estimate and the stars
          - there should be no stars
          - the estimate should be 2.10 (a misplaced decimal point)
          - the estimate should be 21.0 (a misplaced decimal point)
          - the estimate should be 210 (a misplaced decimal point)
          - the standard error should be 0.00014 (a misplaced decimal point)
          - the standard error should be 0.0014 (a misplaced decimal point)
          - the standard error should be 0.014 (a misplaced decimal point)

      Not checked: line 9 (Observations), line 10 (R2).
      3 entries: 1 impossible, 2 possible.

      """
  })
}

test "a grid with a row that --grid doesn't name is refused" with scenarios {
  with_tool(() => {
    input = """
      ,(1),(2)
      treated,0.300***,0.300**
      ,(0.100),(0.140)
      ,[0.003],[0.032]

      """
    outcome = run_command("--grid se {star_options}", input: input)
    expect outcome.exit_code == 2
    expect outcome.stdout == ""
    expect outcome.stderr
      == "regcheck: line 2: this block has 2 bracketed rows, but --grid names 1\n"
  })
}

test "a grid with an error under no estimate is refused" with scenarios {
  with_tool(() => {
    input = """
      union,0.152***,0.210
      ,(0.031),(0.140)
      married,0.081,
      ,,(0.064)

      """
    outcome = run_command("--grid se {star_options}", input: input)
    expect outcome.exit_code == 2
    expect outcome.stdout == ""
    expect outcome.stderr == "regcheck: line 4, column 2: the standard error is under no estimate\n"
  })
}

test "a --grid that can't be read is refused" with scenarios {
  with_tool(() => {
    outcome = run_command("good.csv --grid {each("''", "sd", "t,z")}")
    expect outcome.exit_code == 2 and outcome.stdout == ""
    expect outcome.stderr.starts_with("regcheck: --grid: ")
  })
}

test "what isn't checked takes one line, and doesn't change the exit code" with scenarios {
  with_tool(() => {
    expect run_command("--grid se,t", input: ",1990\n,0.45\n,(0.10)\n,[4.5]\n\"N\nobs\",12\n")
      == CommandResult {
        stdout: "Not checked: line 1, line 5 (N\u{fffd}obs).\n1 entry: 0 impossible, 1 possible.\n",
      }
  })
}

test "a grid with tabs has its limits checked, and a swap found between models" with scenarios {
  with_tool(() => {
    input = """
      Table 3: Earnings
      Cohort\t1990\t2000
      \t(1)\t(2)
      training\t1,794.3***\t886.2*
      \t(472.1)\t(632.9)
      \t[553.8, 3,034.8]\t(-39.1;1,811.5)

      """
    outcome = run_command("--grid se,ci {usual_options}", input: input)
    expect outcome.exit_code == 1
    expect outcome.stdout == """
      Line 4, column 1, training: impossible
        Contradiction:
          confidence 95%            means a margin of 1.959 to 1.96 standard errors
          estimate 1,794.3          means 1794.25 to 1794.35
          lower limit 553.8         means 553.75 to 553.85
          so the standard error     must be 632.85 to 633.29
          but standard error 472.1  means 472.05 to 472.15
        One change could remove this, to the confidence or the standard error.
        It would be explained if:
          - this entry and line 4, column 2 have swapped the standard error

      Line 4, column 2, training: impossible
        Contradiction:
          estimate 886.2            means 886.15 to 886.25
          stars *                   means an absolute ratio of 1.644 to 1.96
          so the standard error     must be 452.11 to 539.09
          but standard error 632.9  means 632.85 to 632.95
        One change could remove this, to the standard error.
        It would be explained if:
          - this entry and line 4, column 1 have swapped the standard error

      Not checked: line 1 (Table 3: Earnings), line 2 (Cohort).
      2 entries: 2 impossible, 0 possible.

      """
  })
}

test "a mark on a skipped p-value leaves the stars untested" with scenarios {
  with_tool(() => {
    input = """
      treated,0.300,0.300**,0.000
      ,(0.100),(0.140),(.)
      ,[0.04]**,[0.21],

      """
    outcome = run_command("--grid se,skip {star_options}", input: input)
    expect outcome.exit_code == 0
    expect outcome.stdout
      == "3 entries: 0 impossible, 1 possible, 2 with too few figures to test.\n"
  })
}

test "a table from esttab is checked, with its terms as they're written" with scenarios {
  with_tool(() => {
    input = """
      \{
      \\def\\sym#1\{\\ifmmode^\{#1}\\else\\(^\{#1}\\)\\fi}
      \\begin\{tabular}\{l*\{2}\{c}}
      \\hline\\hline
                  &\\multicolumn\{1}\{c}\{(1)}&\\multicolumn\{1}\{c}\{(2)}\\\\
                  &\\multicolumn\{1}\{c}\{price}&\\multicolumn\{1}\{c}\{price}\\\\
      \\hline
      weight      &       1.747\\sym\{**} &       3.465\\sym\{***}\\\\
                  &      (2.72)         &      (5.49)         \\\\
      [1em]
      R\\&D, \\%    &      -49.51         &       21.85\\sym\{**} \\\\
                  &     (-0.57)         &      (2.29)         \\\\
      \\hline
      \\(N\\)       &          74         &          74         \\\\
      \\hline\\hline
      \\multicolumn\{3}\{l}\{\\footnotesize \\sym\{*} \\(p<0.05\\), \\sym\{**} \\(p<0.01\\), \\sym\{***} \\(p<0.001\\)}\\\\
      \\end\{tabular}
      }

      """
    outcome =
      run_command("--grid t --stars '* p<0.05, ** p<0.01, *** p<0.001' --df 71", input: input)
    expect outcome.exit_code == 1
    expect outcome.stdout == """
      Line 11, column 2, R\\&D, \\%: impossible
        Contradiction:
          ratio 2.29             means 2.285 to 2.295
          so the absolute ratio  must be 2.285 to 2.295
          but stars **           means an absolute ratio of 2.646 to 3.433
        One change could remove this, to the ratio or the stars.
        It would be explained if:
          - the stars should be *
          - the ratio should be 2.92 (transposed digits)

      Not checked: line 14 (\\(N\\)).
      4 entries: 1 impossible, 3 possible.

      """
  })
}

test "each tabular is checked, and other LaTeX tables are listed" with scenarios {
  with_tool(() => {
    input = """
      See Card \\& Krueger (1994).
      \\begin\{tabular}\{@\{\\extracolsep\{5pt}}lcc}
      \\\\[-1.8ex]\\hline
       & \\multicolumn\{2}\{c}\{\\textit\{Dependent variable:}} \\\\
      \\cline\{2-3}
      \\\\[-1.8ex] & (1) & (2)\\\\
      \\hline \\\\[-1.8ex]
      % tenure & 0.900 & 0.900 \\\\
       age & 0.005 & $-$0.210$^\{***}$ \\\\
        & (0.000) & (0.140) \\\\
        & & \\\\
      F Statistic & 12.063$^\{***}$ (df = 5; 24) & \\\\
      \\end\{tabular}
      \\begin\{tabular}\{lcc}
      \\toprule
       & \\multicolumn\{2}\{c}\{Men} \\\\ \\cmidrule(lr)\{2-3}
      age & $0.30^\{**}$ & \\(0.181\\) \\\\
       & $(0.14)$ & $(0.064)$ \\\\ \\addlinespace
      \\bottomrule
      \\end\{tabular}
      \\begin\{longtable}\{lc}
      age & 0.44 \\\\
      \\end\{longtable}

      """
    outcome = run_command("--grid se {star_options}", input: input)
    expect outcome.exit_code == 1
    expect outcome.stdout == """
      Line 9, column 1, age: possible only if fixed
        No positive standard error fits. Check that the paper fixed or dropped this coefficient.

      Line 9, column 2, age: impossible
        Contradiction:
          estimate -0.210        means -0.2105 to -0.2095
          standard error 0.140   means 0.1395 to 0.1405
          so the absolute ratio  must be 1.491 to 1.509
          but stars ***          means an absolute ratio of at least 2.575
        One change could remove this, to the estimate, the standard error or the stars.
        It would be explained if:
          - this entry and line 9, column 1 have swapped the standard error
          - this entry and line 9, column 1 have swapped the stars
          - there should be no stars
          - the estimate should be -2.10 (a misplaced decimal point)
          - the estimate should be -21.0 (a misplaced decimal point)
          - the estimate should be -210 (a misplaced decimal point)
          - the standard error should be 0.00014 (a misplaced decimal point)
          - the standard error should be 0.0014 (a misplaced decimal point)
          - the standard error should be 0.014 (a misplaced decimal point)

      Line 17, column 2, age: impossible
        Contradiction:
          estimate 0.181         means 0.1805 to 0.1815
          standard error 0.064   means 0.0635 to 0.0645
          so the absolute ratio  must be 2.798 to 2.859
          but stars (none)       means an absolute ratio of at most 1.645
        One change could remove this, to the estimate, the standard error or the stars.
        It would be explained if:
          - the stars should be ***
          - the estimate and the standard error are swapped
          - the standard error 0.064 is really the ratio
          - the standard error 0.064 is really the absolute ratio
          - the estimate should be 0.000181 (a misplaced decimal point)
          - the estimate should be 0.00181 (a misplaced decimal point)
          - the estimate should be 0.0181 (a misplaced decimal point)
          - the standard error should be 0.64 (a misplaced decimal point)
          - the standard error should be 6.4 (a misplaced decimal point)
          - the standard error should be 64 (a misplaced decimal point)
          - the standard error should be 0.604 (transposed digits)

      Not checked: line 12 (F Statistic), line 22.
      4 entries: 2 impossible, 1 possible, 1 possible only if fixed.

      """
  })
}

test "a superscript that isn't a mark is refused" with scenarios {
  with_tool(() => {
    input = """
      \\begin\{tabular}\{lcc}
      union & 0.152$^\{***}$ & 0.45$^\{2}$ \\\\
       & (0.031) & (0.40) \\\\
      \\end\{tabular}

      """
    outcome = run_command("--grid se {star_options}", input: input)
    expect outcome.exit_code == 2
    expect outcome.stdout == ""
    expect outcome.stderr
      == "regcheck: line 2, column 2: the estimate \"0.45^\{2}\" isn't a number\n"
  })
}

test "--decimals rounds a contradiction's ranges outward" with scenarios {
  with_tool(() => {
    input = "term,estimate,se,t\nexperience,0.453,0.850,3.57\n"
    outcome = run_command("--decimals 2", input: input)
    expect outcome.exit_code == 1
    expect outcome.stdout == """
      Line 2, experience: impossible
        Contradiction:
          estimate 0.453        means 0.45 to 0.46
          standard error 0.850  means 0.84 to 0.86
          so the ratio          must be 0.53 to 0.54
          but ratio 3.57        means 3.56 to 3.58
        One change could remove this, to the estimate, the standard error or the ratio.
        None of the simple explanations fits.

      1 entry: 1 impossible, 0 possible.

      """
  })
}

test "--decimals covers a grid and its stars, but not the explanations" with scenarios {
  with_tool(() => {
    input = ",(1),(2)\nunion,0.152***,0.210***\n,(0.031),(0.140)\nObservations,526,526\n"
    outcome = run_command(
      "--grid se --stars '* p<0.1, ** p<0.05, *** p<0.01' --df normal --decimals 1",
      input: input,
    )
    expect outcome.exit_code == 1
    expect outcome.stdout == """
      Line 2, column 2, union: impossible
        Contradiction:
          estimate 0.210         means 0.2 to 0.3
          standard error 0.140   means 0.1 to 0.2
          so the absolute ratio  must be 1.4 to 1.6
          but stars ***          means an absolute ratio of at least 2.5
        One change could remove this, to the estimate, the standard error or the stars.
        It would be explained if:
          - there should be no stars
          - the estimate should be 2.10 (a misplaced decimal point)
          - the estimate should be 21.0 (a misplaced decimal point)
          - the estimate should be 210 (a misplaced decimal point)
          - the standard error should be 0.00014 (a misplaced decimal point)
          - the standard error should be 0.0014 (a misplaced decimal point)
          - the standard error should be 0.014 (a misplaced decimal point)

      Not checked: line 4 (Observations).
      2 entries: 1 impossible, 1 possible.

      """
  })
}

test "--decimals fills ends out with zeros, and rounds them from the exact range" with scenarios {
  with_tool(() => {
    input = "term,estimate,se,t\nschooling,0.074,0.012,6.17\n"
    outcome = run_command("--ranges --decimals 6", input: input)
    expect outcome.exit_code == 0
    expect outcome.stdout == """
      Line 2, schooling: possible
        estimate 0.074        means 0.073500 to 0.074500  narrowed: 0.073500 to 0.074500
        standard error 0.012  means 0.011500 to 0.012500  narrowed: 0.011902 to 0.012085
        ratio 6.17            means 6.165000 to 6.175000  narrowed: 6.165000 to 6.175000

      1 entry: 0 impossible, 1 possible.

      """
  })
}

test "--decimals rounds negative ends outward, and gives zero no minus sign" with scenarios {
  with_tool(() => {
    input = "term,estimate,se,t\nage,-0.004,0.010,-0.40\n"
    outcome = run_command("--ranges --decimals 2", input: input)
    expect outcome.exit_code == 0
    expect outcome.stdout == """
      Line 2, age: possible
        estimate -0.004       means -0.01 to 0.00   narrowed: -0.01 to 0.00
        standard error 0.010  means 0.00 to 0.02    narrowed: 0.00 to 0.02
        ratio -0.40           means -0.41 to -0.39  narrowed: -0.41 to -0.39

      1 entry: 0 impossible, 1 possible.

      """
  })
}

test "--decimals 0 has no point, and keeps an open end that it doesn't move" with scenarios {
  with_tool(() => {
    input = "term,estimate,se,t\nincome,1250.4,310.2,-4.03\n"
    outcome = run_command("--decimals 0", input: input)
    expect outcome.exit_code == 1
    expect outcome.stdout == """
      Line 2, income: impossible
        Contradiction:
          estimate 1250.4  means 1250 to 1251
          so the ratio     must be more than 0
          but ratio -4.03  means -5 to -4
        One change could remove this, to the estimate or the ratio.
        It would be explained if:
          - the estimate should be -1250.4 (a wrong sign)
          - the ratio should be 4.03 (a wrong sign)

      1 entry: 1 impossible, 0 possible.

      """
  })
}

test "--decimals covers what a confidence level means" with scenarios {
  with_tool(() => {
    input = "term,estimate,se,lower,upper\nunion,0.500,0.100,0.200,0.800\n"
    outcome = run_command("--confidence 95% --df normal --decimals 2", input: input)
    expect outcome.exit_code == 1
    expect outcome.stdout == """
      Line 2, union: impossible
        Contradiction:
          confidence 95%            means a margin of 1.95 to 1.96 standard errors
          estimate 0.500            means 0.49 to 0.51
          lower limit 0.200         means 0.19 to 0.21
          so the standard error     must be 0.15 to 0.16
          but standard error 0.100  means 0.09 to 0.11
        One change could remove this, to the confidence or the standard error.
        It would be explained if:
          - trailing zeros were added to the standard error 0.1, the lower limit 0.2 and the upper limit 0.8

      1 entry: 1 impossible, 0 possible.

      """
  })
}

test "two ranges that --decimals would make meet get more places, and no others do" with scenarios {
  with_tool(() => {
    input = "estimate,se,t\n0.11,0.54,0.22\n"
    outcome = run_command("--decimals 2", input: input)
    expect outcome.exit_code == 1
    expect outcome.stdout == """
      Line 2: impossible
        Contradiction:
          estimate 0.11        means 0.10 to 0.12
          standard error 0.54  means 0.53 to 0.55
          so the ratio         must be 0.19266 to 0.21496
          but ratio 0.22       means 0.21500 to 0.22500
        One change could remove this, to the estimate, the standard error or the ratio.
        It would be explained if:
          - the figures were cut short, and not rounded
          - the figures were rounded twice

      1 entry: 1 impossible, 0 possible.

      """
  })
}

test "--decimals has to be a whole number from 0 to 12" with scenarios {
  with_tool(() => {
    input = "term,estimate,se,t\nschooling,0.074,0.012,6.17\n"
    expect run_command("--decimals 12", input: input).exit_code == 0

    bad = each("13", "2.5", "-1", "2.0", "1e1", "two", "''", "", "99999999999999999999")
    outcome = run_command("--decimals {bad}", input: input)
    expect outcome.exit_code == 2 and outcome.stdout == ""
    expect outcome.stderr.contains("--decimals")
  })
}

test "a later panel's model numbers are listed, and aren't read as errors" with scenarios {
  with_tool(() => {
    input = """
      ,(1),(2)
      union,0.152***,0.210
      ,(0.031),(0.140)
      Observations,526,526

      ,(3),(4)
      union,0.081,0.300**
      ,(0.064),(0.140)
      ,(5),(6)
      union,0.250*,-0.020
      ,(0.140),(0.064)

      """
    expect run_command("--grid se {star_options}", input: input) == CommandResult {
      stdout: "Not checked: line 4 (Observations), line 6, line 9.\n6 entries: 0 impossible, 6 possible.\n",
    }
  })
}

test "model numbers under years are listed, but other whole numbers are errors" with scenarios {
  with_tool(() => {
    input = """
      ,1990,2000
      ,(4),(5)
      hours,50***,
      ,(4),
      pay,40***,10
      ,(12),(14)

      """
    expect run_command("--grid se {star_options}", input: input) == CommandResult {
      stdout: "Not checked: line 1, line 2.\n3 entries: 0 impossible, 3 possible.\n",
    }
  })
}

test "an unknown command in a skip cell may be the entry's only mark" with scenarios {
  with_tool(() => {
    input = """
      \\begin\{tabular}\{lcccc}
      a & 0.18 & 0.25 & 0.50* & 0.05 \\\\
       & (0.10) & (0.10) & (0.10) & (0.10) \\\\
       & [0.07]\\textdagger & [0.01]$^\{\\star}$ & [\\textless 0.001] & [$>$0.5] \\\\
      \\end\{tabular}

      """
    expect run_command("--grid se,skip --stars '† p<0.1, * p<0.05' --df normal", input: input)
      == CommandResult {
        stdout: "4 entries: 0 impossible, 2 possible, 2 with too few figures to test.\n",
      }
  })
}

test "two ditto marks are refused, and don't swallow a row" with scenarios {
  with_tool(() => {
    input = """
      table,term,estimate,se,t
      T2,a,0.50***,0.10,5.0
      ",b,0.50***,0.10,9.0
      ",c,0.50***,0.10,5.0

      """
    outcome = run_command(star_options, input: input)
    expect outcome.exit_code == 2 and outcome.stdout == ""
    expect outcome.stderr.starts_with("regcheck: line 3: a quoted cell")
  })
}

test "a quoted cell may have a line break, or a separator" with scenarios {
  with_tool(() => {
    input = "term,estimate,se,note\n\"log\nwage\",0.18*,0.10,\"men, full time\"\n"
    expect run_command(star_options, input: input)
      == CommandResult { stdout: "1 entry: 0 impossible, 1 possible.\n" }
  })
}

test "pasted rows of a grid are listed, as are those in other digits" with scenarios {
  with_tool(() => {
    input = """
      a,0.50
      ,(0.10)
      b 0.50\t
      c\t0.50***
      \t(0.10)
      d\t０.５０
      \t(０.１０)
      Standard errors in parentheses.

      """
    expect run_command("--grid se {star_options}", input: input) == CommandResult {
      stdout: "Not checked: line 1 (a,0.50), line 2 (,(0.10)), line 3 (b 0.50), line 6 (d), line 7.\n1 entry: 0 impossible, 1 possible.\n",
    }
  })
}

test "a tabular whose rows end in tabularnewline is checked" with scenarios {
  with_tool(() => {
    input = """
      \\begin\{tabular}\{lc}
      a & 0.50*** \\\\
       & (0.10) \\\\
       & [5.00] \\\\
      \\end\{tabular}
      \\begin\{tabular}\{lc}
      Variable & OLS\\tabularnewline[1ex]
      b & 0.132***\\tabularnewline
       & (0.055)\\tabularnewline
       & [2.40]\\tabularnewline
      \\end\{tabular}

      """
    outcome = run_command("--grid se,t {star_options}", input: input)
    expect outcome.exit_code == 1
    expect outcome.stdout == """
      Line 8, column 1, b: impossible
        Contradiction:
          ratio 2.40             means 2.395 to 2.405
          so the absolute ratio  must be 2.395 to 2.405
          but stars ***          means an absolute ratio of at least 2.575
        One change could remove this, to the stars.
        It would be explained if:
          - the stars should be **

      2 entries: 1 impossible, 1 possible.

      """
  })
}

test "a grid that lacks --stars is told to give just that" with scenarios {
  with_tool(() => {
    expect run_command("--grid se", input: "a,0.50***\n,(0.10)\n") == CommandResult {
      exit_code: 2,
      stderr: "regcheck: line 1: stars need their cutoffs: give --stars, such as \"* p<0.1, ** p<0.05\" or none\n",
    }
  })
}

test "a typed row's own cutoffs and marks are read, in any spelling" with scenarios {
  with_tool(() => {
    input = """
      term,coef,se,stars,star_cutoffs,df
      Panel A,,,,,
      a,0.210,0.100,*,,8
      b,0.210,0.100,?,,
      c,0.180,(0.100)†,,† t>1.645; * t>1.96,
      d,0.210∗∗,0.100,**,,

      """
    write_file("t.csv", input)
    outcome = run_command("t.csv {star_options}")
    expect outcome.exit_code == 0
    expect outcome.stdout
      == "4 entries: 0 impossible, 3 possible, 1 with too few figures to test.\n"
  })
}

test "a column that has shifted is explained, under each row's labels" with scenarios {
  with_tool(() => {
    input = """
      table,model,term,estimate,se,t
      T1,OLS,a,0.453,0.064,3.57
      T1,OLS,b,-0.081,0.850,-1.27
      T1,OLS,c,1.920,0.333,2.26

      """
    outcome = run_command("", input: input)
    expect outcome.exit_code == 1
    expect outcome.stdout == """
      Line 2, T1, OLS, a: impossible
        Contradiction:
          estimate 0.453        means 0.4525 to 0.4535
          standard error 0.064  means 0.0635 to 0.0645
          so the ratio          must be 7.015 to 7.142
          but ratio 3.57        means 3.565 to 3.575
        One change could remove this, to the estimate, the standard error or the ratio.
        None of the simple explanations fits.

      Line 3, T1, OLS, b: impossible
        Contradiction:
          estimate -0.081       means -0.0815 to -0.0805
          standard error 0.850  means 0.8495 to 0.8505
          so the ratio          must be -0.096 to -0.094
          but ratio -1.27       means -1.275 to -1.265
        One change could remove this, to the estimate, the standard error or the ratio.
        It would be explained if:
          - a column has shifted, and the standard error of line 2 (a) should be here

      Line 4, T1, OLS, c: impossible
        Contradiction:
          estimate 1.920        means 1.9195 to 1.9205
          standard error 0.333  means 0.3325 to 0.3335
          so the ratio          must be 5.755 to 5.776
          but ratio 2.26        means 2.255 to 2.265
        One change could remove this, to the estimate, the standard error or the ratio.
        It would be explained if:
          - a column has shifted, and the standard error of line 3 (b) should be here

      3 entries: 3 impossible, 0 possible.

      """
  })
}

test "a contradiction says what the stars and the confidence mean together" with scenarios {
  with_tool(() => {
    input = """
      term,estimate,lower
      union,0.300**,-0.010

      """
    outcome =
      run_command("--stars '* p<0.1, ** p<0.05, *** p<0.01' --confidence 95% --df 5+", input: input)
    expect outcome.exit_code == 1
    expect outcome.stdout == """
      Line 2, union: impossible
        Contradiction:
          confidence 95%          means a margin of 1.959 to 2.571 standard errors
          estimate 0.300          means 0.2995 to 0.3005
          stars **                means an absolute ratio of 1.959 to 4.033
          stars and confidence    mean that the limits leave zero out
          so the lower limit      must be 0 to 0.1546
          but lower limit -0.010  means -0.0105 to -0.0095
        One change could remove this, to the confidence, the estimate, the lower limit or the stars.
        It would be explained if:
          - there should be no stars
          - the stars should be *
          - the lower limit should be 0.010 (a wrong sign)
          - the limits are 99% limits

      1 entry: 1 impossible, 0 possible.

      """
  })
}

test "--decimals covers a critical value, and each of two ranges" with scenarios {
  with_tool(() => {
    input = """
      term,se,abs_ratio,upper
      age,0.127,3.57,0.250

      """
    outcome = run_command("--confidence 1.96se --decimals 1", input: input)
    expect outcome.exit_code == 1
    expect outcome.stdout == """
      Line 2, age: impossible
        Contradiction:
          confidence 1.96se      means a margin of 1.9 to 2.0 standard errors
          standard error 0.127   means 0.1 to 0.2
          absolute ratio 3.57    means 3.5 to 3.6
          so the upper limit     must be -0.3 to -0.2 or 0.6 to 0.8
          but upper limit 0.250  means 0.2 to 0.3
        One change could remove this, to the confidence, the standard error, the absolute ratio or the upper limit.
        It would be explained if:
          - the absolute ratio should be 0.00357 (a misplaced decimal point)

      1 entry: 1 impossible, 0 possible.

      """
  })
}

test "--ranges lists a grid's figures in a typed row's order, without a missing limit"
    with scenarios {
  with_tool(() => {
    input = """
      age,-0.453
      ,"[-0.702, .]"
      ,(3.57)

      """
    outcome = run_command("--grid ci,abs_ratio --confidence 1.96se --ranges", input: input)
    expect outcome.exit_code == 0
    expect outcome.stdout == """
      Line 1, column 1, age: possible
        estimate -0.453      means -0.4535 to -0.4525  narrowed: -0.4535 to -0.4525
        absolute ratio 3.57  means 3.565 to 3.575      narrowed: 3.565 to 3.575
        lower limit -0.702   means -0.7025 to -0.7015  narrowed: -0.7025 to -0.7015

      1 entry: 0 impossible, 1 possible.

      """
  })
}

test "model numbers may be spelled loosely from (2) on, but only exactly from (1)" with scenarios {
  with_tool(() => {
    input = """
      ,(1),--,(2)
      pay,40***,,10
      ,(3),,(14)
      ,( 9 ),--,(010)
      hours,50***,,60***
      ,(01),,(02)

      """
    outcome = run_command("--grid se {star_options}", input: input)
    expect outcome.exit_code == 0
    expect outcome.stdout == "Not checked: line 4.\n4 entries: 0 impossible, 4 possible.\n"
  })
}

test "a skip cell's mark leaves the stars unknown, but a sign or an escape doesn't" with scenarios {
  with_tool(() => {
    input = """
      \\begin\{tabular}\{lcccc}
      a & 0.50 & 0.05 & 0.05 & 0.50* \\\\
       & (0.10) & (0.10) & (0.10) & (0.10) \\\\
       & [\\$5]$^\\ast$ & [62\\%] & (+0.6) & [0.00]\\sym\{**} \\\\
      \\end\{tabular}

      """
    outcome = run_command("--grid se,skip {star_options}", input: input)
    expect outcome.exit_code == 0
    expect outcome.stdout
      == "4 entries: 0 impossible, 2 possible, 2 with too few figures to test.\n"
  })
}

test "a typed row that lacks --stars is told of its column too" with scenarios {
  with_tool(() => {
    input = """
      term,estimate,se
      union,0.45**,0.10

      """
    outcome = run_command("", input: input)
    expect outcome.exit_code == 2
    expect outcome.stdout == ""
    expect outcome.stderr.contains("give --stars or a star_cutoffs column")
  })
}
