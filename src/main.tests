// These tests run the real main on a simulated machine. Those here cover its input, its output, its
// exit codes and README.md's examples, and those in command/ each cover one subject.
import server/scenarios { CommandResult, run_command, start_command, write_file }
import ./helpers { usual }

pub const usual_stars: Text = "--stars '{usual.stars}'"
pub const star_options: Text = "{usual_stars} --df normal"
pub const usual_options: Text = "{usual_stars} --confidence 95% --df normal"

const good = "term,estimate,se,ratio\nschooling,0.45,(0.10),4.50\n"

pub fn with_tool(scene: fn()) {
  scenarios.run(main, autostart: false, files: [("good.csv", good)], scene)
}

test "a table that's possible exits with 0, from a file or from standard input" with scenarios {
  with_tool(() => {
    passed = CommandResult { stdout: "1 entry: 0 impossible, 1 possible.\n" }
    expect run_command("good.csv") == passed
    expect run_command(each("", "-"), input: good) == passed
  })
}

test "an impossible entry is named, and exits with 1" with scenarios {
  with_tool(() => {
    outcome = run_command("", input: "{good}tenure,0.45,0.10,3.10\n")
    expect outcome.exit_code == 1
    expect outcome.stdout == """
      Line 3, tenure: impossible
        Contradiction:
          estimate 0.45        means 0.445 to 0.455
          standard error 0.10  means 0.095 to 0.105
          so the ratio         must be 4.238 to 4.79
          but ratio 3.10       means 3.095 to 3.105
        One change could remove this, to the estimate, the standard error or the ratio.
        It would be explained if:
          - trailing zeros were added to the standard error 0.1

      2 entries: 1 impossible, 1 possible.

      """
  })
}

test "input that can't be read exits with 2, and gets no verdict" with scenarios {
  with_tool(() => {
    expect run_command("x")
      == CommandResult { exit_code: 2, stderr: "regcheck: \"x\": no such file or folder\n" }
    expect run_command("", input: "{good}a,O.45,,\nb,1,,\nc,1,?,\n") == CommandResult {
      exit_code: 2,
      stderr: "regcheck: line 3: the estimate \"O.45\" isn't a number\nregcheck: line 5: the standard error \"?\" isn't a number\n",
    }

    write_file("latin.csv", [u8(0xe9)])
    expect run_command("latin.csv")
      == CommandResult { exit_code: 2, stderr: "regcheck: the table isn't UTF-8 text\n" }
  })
}

test "a reader that goes away ends the tool with 141" with scenarios {
  with_tool(() => {
    process = start_command("good.csv")
    process.close_output()
    expect process.wait_for_exit(1m) == 141
  })
}

const readme: [u8] = embed "../README.md"
const wages: [u8] = embed "../examples/wages.csv"
const wages_grid: [u8] = embed "../examples/wages_grid.csv"

fn is_in_readme(text: Str) -> Bool {
  readme.contains(
    text.lines().map(line => if line.is_empty() { "\n" } else { "    {line}\n" }).join("")
  )
}

// Runs one of the README's examples, which has to show the file and the command.
fn run_example(path: Str, table: [u8], options: Str) -> CommandResult {
  expect is_in_readme(table.utf8_lossy()) and is_in_readme("tmp/main {path} {options}")
  write_file(path, table)
  run_command("{path} {options}")
}

test "the README's typed rows have a swap and a wrong mark" with scenarios {
  with_tool(() => {
    outcome = run_example("examples/wages.csv", wages, usual_options)
    expect outcome.exit_code == 1 and is_in_readme(outcome.stdout.cut_text("\n\n").0)
    expect outcome.stdout.lines().filter(line => line.starts_with("    - ")) == [
      "    - this line and line 4 (union) have swapped the standard error",
      "    - this line and line 3 (experience) have swapped the standard error",
      "    - the stars should be **",
    ]
    expect outcome.stdout.ends_with("6 entries: 3 impossible, 3 possible.\n")
  })
}

test "the README's grid gets the report that it shows" with scenarios {
  with_tool(() => {
    outcome = run_example("examples/wages_grid.csv", wages_grid, "--grid se,t {star_options}")
    expect outcome.exit_code == 1 and is_in_readme(outcome.stdout)
    expect outcome.stdout.ends_with("3 entries: 1 impossible, 2 possible.\n")
  })
}
