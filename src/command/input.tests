// What the command reads, and what it refuses.
import server/scenarios { CommandResult, run_command }
import ./harness { job_bounds, refusal, with_tool }

test "a file may mix its line ends, and its bins may be unsorted, repeated or empty"
    with scenarios {
  expected = """
    task     job  release  due  bound    simulated
    grab       1        1    6  0.25     -
    grab       2       11   16  0.25     -
    grab       3       21   26  0.25     -
    grab       4       31   36  0.25     -
    inspect    1        0   12  0.0625   -
    inspect    2       20   32  0.06836  -
    inspect    3       40   52  0.06836  -

    task     jobs  worst job  bound    simulated  verdict
    grab        4          1  0.25     -          acceptable
    inspect     3          2  0.06836  -          acceptable

    Load: 60.0% on average, and 105.0% if every job takes its worst.
    Work can carry over between cycles, so later jobs may have worse odds. Try --forever.
    Acceptable at a tolerance of 0.5: 2 of 2 tasks.

    """
  input = "# measured on the line\r\ntask grab offset 1 deadline 5 period 10\r\n"
    + "  6 1  # slow\r  2 6\r\n  99 0\n  6 1\n\ntask inspect period 20 deadline 12\n  9 1\n  5 3"
  with_tool(() => {
    scenarios.write_file("line.txt", input)
    expect run_command("line.txt --span 41 --tolerance 0.5 --runs 0")
      == CommandResult { stdout: expected }
  })
}

test "bad input is refused with a reason" with scenarios {
  with_tool(() => {
    options = "--span 5 --tolerance 0.1"
    expect run_command("x {options}") == refusal("\"x\": no such file or folder")
    expect run_command("- {options}", input: "# nothing") == refusal("there are no tasks")
    expect run_command("- {options}", input: "task a") == refusal("line 1: a has no period")
    expect run_command("- {options}", input: "task a period 9 offset 5\n1 1")
      == refusal("the span ends before the first job of a")
    expect run_command("in --span 1000000000000000000 --tolerance 0")
      == refusal("the schedule could run past time 1e18, so use a larger unit of time")
    scenarios.write_file("binary", [u8(0xff)])
    expect run_command("binary {options}") == refusal("the input isn't UTF-8")
    for bad in ["--span 5", "--tolerance 1", "--span 5 --tolerance 2", "{options} --points 0"] {
      expect run_command("in {bad}").exit_code == 2
    }
  })
}

test "a second task of the same name is refused, with its line" with scenarios {
  with_tool(() => {
    input = "task a period 10\n1 1\n\ntask a period 20\n2 1\n"
    expect run_command("- --span 20 --tolerance 0.1", input: input)
      == refusal("line 4: there's already a task named a")
  })
}

test "a comment doesn't hide the lines after it, if they end in a carriage return" with scenarios {
  with_tool(() => {
    input = "task a period 5\n# measured today\n1 1  # typical\r6 1\r"
    result = run_command("- --span 5 --tolerance 0.1 --runs 0", input: input)
    expect job_bounds(result.stdout) == ["0.5"] and result.exit_code == 1
  })
}
