// Runs the command on grids in LaTeX.
import server/scenarios { CommandResult, run_command }
import ../main { star_options, with_tool }

test "a table from esttab is checked, with its terms as they're written" with scenarios {
  with_tool(() => {
    input = """
      \{
      \\def\\sym#1\{\\ifmmode^\{#1}\\else\\(^\{#1}\\)\\fi}
      \\begin\{tabular}\{l*\{2}\{c}}
      \\hline\\hline
                  &\\multicolumn\{1}\{c}\{(1)}&\\multicolumn\{1}\{c}\{(2)}\\\\
                  &\\multicolumn\{1}\{c}\{price}&\\multicolumn\{1}\{c}\{price}\\\\
      \\hline
      weight      &       1.747\\sym\{**} &       3.465\\sym\{***}\\\\
                  &      (2.72)         &      (5.49)         \\\\
      [1em]
      R\\&D, \\%    &      -49.51         &       21.85\\sym\{**} \\\\
                  &     (-0.57)         &      (2.29)         \\\\
      \\hline
      \\(N\\)       &          74         &          74         \\\\
      \\hline\\hline
      \\multicolumn\{3}\{l}\{\\footnotesize \\sym\{*} \\(p<0.05\\), \\sym\{**} \\(p<0.01\\), \\sym\{***} \\(p<0.001\\)}\\\\
      \\end\{tabular}
      }

      """
    outcome =
      run_command("--grid t --stars '* p<0.05, ** p<0.01, *** p<0.001' --df 71", input: input)
    expect outcome.exit_code == 1
    expect outcome.stdout == """
      Line 11, column 2, R\\&D, \\%: impossible
        Contradiction:
          ratio 2.29             means 2.285 to 2.295
          so the absolute ratio  must be 2.285 to 2.295
          but stars **           means an absolute ratio of 2.646 to 3.433
        One change could remove this, to the ratio or the stars.
        It would be explained if:
          - the stars should be *
          - the ratio should be 2.92 (transposed digits)

      Not checked: line 14 (\\(N\\)).
      4 entries: 1 impossible, 3 possible.

      """
  })
}

test "each tabular is checked, and other LaTeX tables are listed" with scenarios {
  with_tool(() => {
    input = """
      See Card \\& Krueger (1994).
      \\begin\{tabular}\{@\{\\extracolsep\{5pt}}lcc}
      \\\\[-1.8ex]\\hline
       & \\multicolumn\{2}\{c}\{\\textit\{Dependent variable:}} \\\\
      \\cline\{2-3}
      \\\\[-1.8ex] & (1) & (2)\\\\
      \\hline \\\\[-1.8ex]
      % tenure & 0.900 & 0.900 \\\\
       age & 0.005 & $-$0.210$^\{***}$ \\\\
        & (0.000) & (0.140) \\\\
        & & \\\\
      F Statistic & 12.063$^\{***}$ (df = 5; 24) & \\\\
      \\end\{tabular}
      \\begin\{tabular}\{lcc}
      \\toprule
       & \\multicolumn\{2}\{c}\{Men} \\\\ \\cmidrule(lr)\{2-3}
      age & $0.30^\{**}$ & \\(0.181\\) \\\\
       & $(0.14)$ & $(0.064)$ \\\\ \\addlinespace
      \\bottomrule
      \\end\{tabular}
      \\begin\{longtable}\{lc}
      age & 0.44 \\\\
      \\end\{longtable}

      """
    outcome = run_command("--grid se {star_options}", input: input)
    expect outcome.exit_code == 1
    expect outcome.stdout == """
      Line 9, column 1, age: possible only if fixed
        No positive standard error fits. Check that the paper fixed or dropped this coefficient.

      Line 9, column 2, age: impossible
        Contradiction:
          estimate -0.210        means -0.2105 to -0.2095
          standard error 0.140   means 0.1395 to 0.1405
          so the absolute ratio  must be 1.491 to 1.509
          but stars ***          means an absolute ratio of at least 2.575
        One change could remove this, to the estimate, the standard error or the stars.
        It would be explained if:
          - this entry and line 9, column 1 have swapped the standard error
          - this entry and line 9, column 1 have swapped the stars
          - there should be no stars
          - the estimate should be -2.10 (a misplaced decimal point)
          - the estimate should be -21.0 (a misplaced decimal point)
          - the estimate should be -210 (a misplaced decimal point)
          - the standard error should be 0.00014 (a misplaced decimal point)
          - the standard error should be 0.0014 (a misplaced decimal point)
          - the standard error should be 0.014 (a misplaced decimal point)

      Line 17, column 2, age: impossible
        Contradiction:
          estimate 0.181         means 0.1805 to 0.1815
          standard error 0.064   means 0.0635 to 0.0645
          so the absolute ratio  must be 2.798 to 2.859
          but stars (none)       means an absolute ratio of at most 1.645
        One change could remove this, to the estimate, the standard error or the stars.
        It would be explained if:
          - the stars should be ***
          - the estimate and the standard error are swapped
          - the standard error 0.064 is really the ratio
          - the standard error 0.064 is really the absolute ratio
          - the estimate should be 0.000181 (a misplaced decimal point)
          - the estimate should be 0.00181 (a misplaced decimal point)
          - the estimate should be 0.0181 (a misplaced decimal point)
          - the standard error should be 0.64 (a misplaced decimal point)
          - the standard error should be 6.4 (a misplaced decimal point)
          - the standard error should be 64 (a misplaced decimal point)
          - the standard error should be 0.604 (transposed digits)

      Not checked: line 12 (F Statistic), line 22.
      4 entries: 2 impossible, 1 possible, 1 possible only if fixed.

      """
  })
}

test "a tabular whose rows end in tabularnewline is checked" with scenarios {
  with_tool(() => {
    input = """
      \\begin\{tabular}\{lc}
      a & 0.50*** \\\\
       & (0.10) \\\\
       & [5.00] \\\\
      \\end\{tabular}
      \\begin\{tabular}\{lc}
      Variable & OLS\\tabularnewline[1ex]
      b & 0.132***\\tabularnewline
       & (0.055)\\tabularnewline
       & [2.40]\\tabularnewline
      \\end\{tabular}

      """
    outcome = run_command("--grid se,t {star_options}", input: input)
    expect outcome.exit_code == 1
    expect outcome.stdout == """
      Line 8, column 1, b: impossible
        Contradiction:
          ratio 2.40             means 2.395 to 2.405
          so the absolute ratio  must be 2.395 to 2.405
          but stars ***          means an absolute ratio of at least 2.575
        One change could remove this, to the stars.
        It would be explained if:
          - the stars should be **

      2 entries: 1 impossible, 1 possible.

      """
  })
}

test "a superscript that isn't a mark is refused" with scenarios {
  with_tool(() => {
    input = """
      \\begin\{tabular}\{lcc}
      union & 0.152$^\{***}$ & 0.45$^\{2}$ \\\\
       & (0.031) & (0.40) \\\\
      \\end\{tabular}

      """
    outcome = run_command("--grid se {star_options}", input: input)
    expect outcome.exit_code == 2
    expect outcome.stdout == ""
    expect outcome.stderr
      == "regcheck: line 2, column 2: the estimate \"0.45^\{2}\" isn't a number\n"
  })
}

test "an unknown command in a skip cell may be the entry's only mark" with scenarios {
  with_tool(() => {
    input = """
      \\begin\{tabular}\{lcccc}
      a & 0.18 & 0.25 & 0.50* & 0.05 \\\\
       & (0.10) & (0.10) & (0.10) & (0.10) \\\\
       & [0.07]\\textdagger & [0.01]$^\{\\star}$ & [\\textless 0.001] & [$>$0.5] \\\\
      \\end\{tabular}

      """
    expect run_command("--grid se,skip --stars '† p<0.1, * p<0.05' --df normal", input: input)
      == CommandResult {
        stdout: "4 entries: 0 impossible, 2 possible, 2 with too few figures to test.\n",
      }
  })
}

test "a skip cell's mark leaves the stars unknown, but a sign or an escape doesn't" with scenarios {
  with_tool(() => {
    input = """
      \\begin\{tabular}\{lcccc}
      a & 0.50 & 0.05 & 0.05 & 0.50* \\\\
       & (0.10) & (0.10) & (0.10) & (0.10) \\\\
       & [\\$5]$^\\ast$ & [62\\%] & (+0.6) & [0.00]\\sym\{**} \\\\
      \\end\{tabular}

      """
    outcome = run_command("--grid se,skip {star_options}", input: input)
    expect outcome.exit_code == 0
    expect outcome.stdout
      == "4 entries: 0 impossible, 2 possible, 2 with too few figures to test.\n"
  })
}
