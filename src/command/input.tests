// What the command reads, and what it refuses.
import server/scenarios { run_command }
import ./harness { job_bounds, refusal, with_tool }

test "bad input is refused with a reason" with scenarios {
  with_tool(() => {
    options = "--span 5 --tolerance 0.1"
    expect run_command("x {options}") == refusal("\"x\": no such file or folder")
    expect run_command("- {options}", input: "# nothing") == refusal("there are no tasks")
    expect run_command("- {options}", input: "task a") == refusal("line 1: a has no period")
    expect run_command("- {options}", input: "task a period 9 offset 5\n1 1")
      == refusal("the span ends before the first job of a")
    expect run_command("in --span 1000000000000000000 --tolerance 0")
      == refusal("the schedule could run past time 1e18, so use a larger unit of time")
    scenarios.write_file("binary", [u8(0xff)])
    expect run_command("binary {options}") == refusal("the input isn't UTF-8")
    for bad in ["--span 5", "--tolerance 1", "--span 5 --tolerance 2", "{options} --points 0"] {
      expect run_command("in {bad}").exit_code == 2
    }
  })
}

test "a comment doesn't hide the lines after it, if they end in a carriage return" with scenarios {
  with_tool(() => {
    input = "task a period 5\n# measured today\n1 1  # typical\r6 1\r"
    result = run_command("- --span 5 --tolerance 0.1 --runs 0", input: input)
    expect job_bounds(result.stdout) == ["0.5"] and result.exit_code == 1
  })
}
