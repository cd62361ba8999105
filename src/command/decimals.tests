// Runs the command with --decimals.
import server/scenarios { run_command }
import ../main { star_options, with_tool }

test "--decimals rounds a contradiction's ranges outward" with scenarios {
  with_tool(() => {
    input = "term,estimate,se,t\nexperience,0.453,0.850,3.57\n"
    outcome = run_command("--decimals 2", input: input)
    expect outcome.exit_code == 1
    expect outcome.stdout == """
      Line 2, experience: impossible
        Contradiction:
          estimate 0.453        means 0.45 to 0.46
          standard error 0.850  means 0.84 to 0.86
          so the ratio          must be 0.53 to 0.54
          but ratio 3.57        means 3.56 to 3.58
        One change could remove this, to the estimate, the standard error or the ratio.
        None of the simple explanations fits.

      1 entry: 1 impossible, 0 possible.

      """
  })
}

test "--decimals covers a grid and its stars, but not the explanations" with scenarios {
  with_tool(() => {
    input = ",(1),(2)\nunion,0.152***,0.210***\n,(0.031),(0.140)\nObservations,526,526\n"
    outcome = run_command("--grid se {star_options} --decimals 1", input: input)
    expect outcome.exit_code == 1
    expect outcome.stdout == """
      Line 2, column 2, union: impossible
        Contradiction:
          estimate 0.210         means 0.2 to 0.3
          standard error 0.140   means 0.1 to 0.2
          so the absolute ratio  must be 1.4 to 1.6
          but stars ***          means an absolute ratio of at least 2.5
        One change could remove this, to the estimate, the standard error or the stars.
        It would be explained if:
          - there should be no stars
          - the estimate should be 2.10 (a misplaced decimal point)
          - the estimate should be 21.0 (a misplaced decimal point)
          - the estimate should be 210 (a misplaced decimal point)
          - the standard error should be 0.00014 (a misplaced decimal point)
          - the standard error should be 0.0014 (a misplaced decimal point)
          - the standard error should be 0.014 (a misplaced decimal point)

      Not checked: line 4 (Observations).
      2 entries: 1 impossible, 1 possible.

      """
  })
}

test "--decimals fills ends out with zeros, and rounds them from the exact range" with scenarios {
  with_tool(() => {
    input = "term,estimate,se,t\nschooling,0.074,0.012,6.17\n"
    outcome = run_command("--ranges --decimals 6", input: input)
    expect outcome.exit_code == 0
    expect outcome.stdout == """
      Line 2, schooling: possible
        estimate 0.074        means 0.073500 to 0.074500  narrowed: 0.073500 to 0.074500
        standard error 0.012  means 0.011500 to 0.012500  narrowed: 0.011902 to 0.012085
        ratio 6.17            means 6.165000 to 6.175000  narrowed: 6.165000 to 6.175000

      1 entry: 0 impossible, 1 possible.

      """
  })
}

test "--decimals rounds negative ends outward, and gives zero no minus sign" with scenarios {
  with_tool(() => {
    input = "term,estimate,se,t\nage,-0.004,0.010,-0.40\n"
    outcome = run_command("--ranges --decimals 2", input: input)
    expect outcome.exit_code == 0
    expect outcome.stdout == """
      Line 2, age: possible
        estimate -0.004       means -0.01 to 0.00   narrowed: -0.01 to 0.00
        standard error 0.010  means 0.00 to 0.02    narrowed: 0.00 to 0.02
        ratio -0.40           means -0.41 to -0.39  narrowed: -0.41 to -0.39

      1 entry: 0 impossible, 1 possible.

      """
  })
}

test "--decimals 0 has no point, and keeps an open end that it doesn't move" with scenarios {
  with_tool(() => {
    input = "term,estimate,se,t\nincome,1250.4,310.2,-4.03\n"
    outcome = run_command("--decimals 0", input: input)
    expect outcome.exit_code == 1
    expect outcome.stdout == """
      Line 2, income: impossible
        Contradiction:
          estimate 1250.4  means 1250 to 1251
          so the ratio     must be more than 0
          but ratio -4.03  means -5 to -4
        One change could remove this, to the estimate or the ratio.
        It would be explained if:
          - the estimate should be -1250.4 (a wrong sign)
          - the ratio should be 4.03 (a wrong sign)

      1 entry: 1 impossible, 0 possible.

      """
  })
}

test "--decimals covers what a confidence level means" with scenarios {
  with_tool(() => {
    input = "term,estimate,se,lower,upper\nunion,0.500,0.100,0.200,0.800\n"
    outcome = run_command("--confidence 95% --df normal --decimals 2", input: input)
    expect outcome.exit_code == 1
    expect outcome.stdout == """
      Line 2, union: impossible
        Contradiction:
          confidence 95%            means a margin of 1.95 to 1.96 standard errors
          estimate 0.500            means 0.49 to 0.51
          lower limit 0.200         means 0.19 to 0.21
          so the standard error     must be 0.15 to 0.16
          but standard error 0.100  means 0.09 to 0.11
        One change could remove this, to the confidence or the standard error.
        It would be explained if:
          - trailing zeros were added to the standard error 0.1, the lower limit 0.2 and the upper limit 0.8

      1 entry: 1 impossible, 0 possible.

      """
  })
}

test "--decimals covers a critical value, and each of two ranges" with scenarios {
  with_tool(() => {
    input = """
      term,se,abs_ratio,upper
      age,0.127,3.57,0.250

      """
    outcome = run_command("--confidence 1.96se --decimals 1", input: input)
    expect outcome.exit_code == 1
    expect outcome.stdout == """
      Line 2, age: impossible
        Contradiction:
          confidence 1.96se      means a margin of 1.9 to 2.0 standard errors
          standard error 0.127   means 0.1 to 0.2
          absolute ratio 3.57    means 3.5 to 3.6
          so the upper limit     must be -0.3 to -0.2 or 0.6 to 0.8
          but upper limit 0.250  means 0.2 to 0.3
        One change could remove this, to the confidence, the standard error, the absolute ratio or the upper limit.
        It would be explained if:
          - the absolute ratio should be 0.00357 (a misplaced decimal point)

      1 entry: 1 impossible, 0 possible.

      """
  })
}

test "two ranges that --decimals would make meet get more places, and no others do" with scenarios {
  with_tool(() => {
    input = "estimate,se,t\n0.11,0.54,0.22\n"
    outcome = run_command("--decimals 2", input: input)
    expect outcome.exit_code == 1
    expect outcome.stdout == """
      Line 2: impossible
        Contradiction:
          estimate 0.11        means 0.10 to 0.12
          standard error 0.54  means 0.53 to 0.55
          so the ratio         must be 0.19266 to 0.21496
          but ratio 0.22       means 0.21500 to 0.22500
        One change could remove this, to the estimate, the standard error or the ratio.
        It would be explained if:
          - the figures were cut short, and not rounded
          - the figures were rounded twice

      1 entry: 1 impossible, 0 possible.

      """
  })
}

test "--decimals has to be a whole number from 0 to 12" with scenarios {
  with_tool(() => {
    input = "term,estimate,se,t\nschooling,0.074,0.012,6.17\n"
    expect run_command("--decimals 12", input: input).exit_code == 0

    bad = each("13", "2.5", "-1", "2.0", "1e1", "two", "''", "", "99999999999999999999")
    outcome = run_command("--decimals {bad}", input: input)
    expect outcome.exit_code == 2 and outcome.stdout == ""
    expect outcome.stderr.contains("--decimals")
  })
}
