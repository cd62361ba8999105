// Runs the command to test its verdicts, contradictions and explanations.
import server/scenarios { CommandResult, run_command }
import ../main { usual_options, usual_stars, with_tool }

fn run_with_limits(line: Str, options: Str = usual_options) -> CommandResult {
  run_command(options, input: "term,estimate,se,lower,upper\n{line}\n")
}

test "--ranges shows how the figures narrow one another" with scenarios {
  with_tool(() => {
    expect run_command("--ranges", input: "estimate,se,ratio\n0.45,0.1,4.5\n0.45,0.1,\n").stdout
      == """
        Line 2: possible
          estimate 0.45       means 0.445 to 0.455  narrowed: 0.445 to 0.455
          standard error 0.1  means 0.05 to 0.15    narrowed: 0.097 to 0.103
          ratio 4.5           means 4.45 to 4.55    narrowed: 4.45 to 4.55

        Line 3: too few figures to test

        2 entries: 0 impossible, 1 possible, 1 with too few figures to test.

        """
  })
}

test "a contradiction says what the stars and the confidence mean together" with scenarios {
  with_tool(() => {
    input = """
      term,estimate,lower
      union,0.300**,-0.010

      """
    outcome = run_command("{usual_stars} --confidence 95% --df 5+", input: input)
    expect outcome.exit_code == 1
    expect outcome.stdout == """
      Line 2, union: impossible
        Contradiction:
          confidence 95%          means a margin of 1.959 to 2.571 standard errors
          estimate 0.300          means 0.2995 to 0.3005
          stars **                means an absolute ratio of 1.959 to 4.033
          stars and confidence    mean that the limits leave zero out
          so the lower limit      must be 0 to 0.1546
          but lower limit -0.010  means -0.0105 to -0.0095
        One change could remove this, to the confidence, the estimate, the lower limit or the stars.
        It would be explained if:
          - there should be no stars
          - the stars should be *
          - the lower limit should be 0.010 (a wrong sign)
          - the limits are 99% limits

      1 entry: 1 impossible, 0 possible.

      """
  })
}

test "stars that are set by levels aren't tied to limits of 1.96 errors" with scenarios {
  with_tool(() => {
    options = "{usual_stars} --confidence 1.96se --df 30"
    expect run_with_limits("union,0.180*,(0.100),-0.016,0.376", options)
      == CommandResult { stdout: "1 entry: 0 impossible, 1 possible.\n" }
  })
}

test "lost stars beside an error of zero are listed, and counted apart" with scenarios {
  with_tool(() => {
    input = """
      term,estimate,se
      age,0.005,(0.000)
      size,0.005***,(0.000)
      base,0.000,(0.000)
      trend,0.001,(0.000)

      """
    outcome = run_command(usual_options, input: input)
    expect outcome.exit_code == 0
    expect outcome.stdout == """
      Line 2, age: possible only if fixed
        No positive standard error fits. Check that the paper fixed or dropped this coefficient.

      4 entries: 0 impossible, 1 possible, 1 possible only if fixed, 2 with too few figures to test.

      """
  })
}

test "what's possible only if fixed is listed in line order among the rest" with scenarios {
  with_tool(() => {
    input = """
      term,estimate,se,t
      age,-0.002,(0.000),
      schooling,0.132***,(0.055),2.40
      exposure,1.000,(0.000),

      """
    outcome = run_command(usual_options, input: input)
    expect outcome.exit_code == 1
    expect outcome.stdout == """
      Line 2, age: possible only if fixed
        No positive standard error fits. Check that the paper fixed or dropped this coefficient.

      Line 3, schooling: impossible
        Contradiction:
          ratio 2.40             means 2.395 to 2.405
          so the absolute ratio  must be 2.395 to 2.405
          but stars ***          means an absolute ratio of at least 2.575
        One change could remove this, to the stars.
        It would be explained if:
          - the stars should be **

      Line 4, exposure: possible only if fixed
        No positive standard error fits. Check that the paper fixed or dropped this coefficient.

      3 entries: 1 impossible, 0 possible, 2 possible only if fixed.

      """
  })
}

test "--ranges adds nothing to an entry that's possible only if fixed" with scenarios {
  with_tool(() => {
    input = """
      term,estimate,se,lower,upper
      share,0.5,,0.6,
      loading,0.5,-0.00,,

      """
    outcome = run_command("--confidence 95% --df normal{each("", " --ranges")}", input: input)
    expect outcome.exit_code == 0
    expect outcome.stdout == """
      Line 2, share: possible only if fixed
        No positive standard error fits. Check that the paper fixed or dropped this coefficient.

      Line 3, loading: possible only if fixed
        No positive standard error fits. Check that the paper fixed or dropped this coefficient.

      2 entries: 0 impossible, 0 possible, 2 possible only if fixed.

      """
  })
}

test "a column that has shifted is explained, under each row's labels" with scenarios {
  with_tool(() => {
    input = """
      table,model,term,estimate,se,t
      T1,OLS,a,0.453,0.064,3.57
      T1,OLS,b,-0.081,0.850,-1.27
      T1,OLS,c,1.920,0.333,2.26

      """
    outcome = run_command("", input: input)
    expect outcome.exit_code == 1
    expect outcome.stdout == """
      Line 2, T1, OLS, a: impossible
        Contradiction:
          estimate 0.453        means 0.4525 to 0.4535
          standard error 0.064  means 0.0635 to 0.0645
          so the ratio          must be 7.015 to 7.142
          but ratio 3.57        means 3.565 to 3.575
        One change could remove this, to the estimate, the standard error or the ratio.
        None of the simple explanations fits.

      Line 3, T1, OLS, b: impossible
        Contradiction:
          estimate -0.081       means -0.0815 to -0.0805
          standard error 0.850  means 0.8495 to 0.8505
          so the ratio          must be -0.096 to -0.094
          but ratio -1.27       means -1.275 to -1.265
        One change could remove this, to the estimate, the standard error or the ratio.
        It would be explained if:
          - a column has shifted, and the standard error of line 2 (a) should be here

      Line 4, T1, OLS, c: impossible
        Contradiction:
          estimate 1.920        means 1.9195 to 1.9205
          standard error 0.333  means 0.3325 to 0.3335
          so the ratio          must be 5.755 to 5.776
          but ratio 2.26        means 2.255 to 2.265
        One change could remove this, to the estimate, the standard error or the ratio.
        It would be explained if:
          - a column has shifted, and the standard error of line 3 (b) should be here

      3 entries: 3 impossible, 0 possible.

      """
  })
}

test "Student's t isn't offered if the stars and the limits need different degrees" with scenarios {
  with_tool(() => {
    // The stars need about 40 degrees of freedom at most, and the limits need hundreds.
    outcome = run_with_limits("tenure,0.2700**,(0.1000),0.0740,0.4660")
    expect outcome.exit_code == 1
    expect outcome.stdout == """
      Line 2, tenure: impossible
        Contradiction:
          estimate 0.2700        means 0.26995 to 0.27005
          standard error 0.1000  means 0.09995 to 0.10005
          so the absolute ratio  must be 2.698 to 2.702
          but stars **           means an absolute ratio of 1.959 to 2.576
        One change could remove this, to the stars.
        It would be explained if:
          - the stars should be ***

      1 entry: 1 impossible, 0 possible.

      """
  })
}

test "Student's t is offered if one number of degrees fits stars and limits" with scenarios {
  with_tool(() => {
    outcome = run_with_limits("tenure,0.2650**,(0.1000),0.0638,0.4662")
    expect outcome.exit_code == 1
    expect outcome.stdout == """
      Line 2, tenure: impossible
        Contradiction:
          confidence 95%             means a margin of 1.959 to 1.96 standard errors
          estimate 0.2650            means 0.26495 to 0.26505
          lower limit 0.0638         means 0.06375 to 0.06385
          so the standard error      must be 0.1026 to 0.10276
          but standard error 0.1000  means 0.09995 to 0.10005
        Contradiction:
          confidence 95%         means a margin of 1.959 to 1.96 standard errors
          estimate 0.2650        means 0.26495 to 0.26505
          lower limit 0.0638     means 0.06375 to 0.06385
          so the absolute ratio  must be 2.579 to 2.583
          but stars **           means an absolute ratio of 1.959 to 2.576
        No single change would remove this.
        It would be explained if:
          - the cutoffs came from Student's t, with 20 or more degrees of freedom

      1 entry: 1 impossible, 0 possible.

      """
  })
}

test "Student's t is offered even if it takes thousands of degrees" with scenarios {
  with_tool(() => {
    outcome = run_with_limits("tenure,5.000000***,(1.000000),3.038849,6.961151")
    expect outcome.exit_code == 1
    expect outcome.stdout == """
      Line 2, tenure: impossible
        Contradiction:
          confidence 95%               means a margin of 1.959 to 1.96 standard errors
          estimate 5.000000            means 4.9999995 to 5.0000005
          lower limit 3.038849         means 3.0388485 to 3.0388495
          so the standard error        must be 1.0005867 to 1.0010986
          but standard error 1.000000  means 0.9999995 to 1.0000005
        One change could remove this, to the confidence or the standard error.
        It would be explained if:
          - trailing zeros were added to the standard error 1
          - the cutoffs came from Student's t, with 20 or more degrees of freedom

      1 entry: 1 impossible, 0 possible.

      """
  })
}
