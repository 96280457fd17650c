// The tests in this folder run the real main on a simulated machine, and read what it prints.
import server/scenarios { CommandResult, run_command }
import ../main

// The first job of b is late if it takes 3, since a preempts it at time 4.
pub const two_tasks = """
  task a period 4  # always on time
    2 1
  task b period 9 deadline 5 offset 0
    2 3
    3 1
  """

// The releases of b drift later against those of a, until its job 102 is preempted.
pub const drifting_tasks = """
  task a period 1000
    400 1
  task b period 1001 offset 400 deadline 600
    500 1
  """

pub fn with_tool(scene: fn()) {
  scenarios.run(main.main, autostart: false, files: [("in", two_tasks)], scene)
}

pub fn expect_report(input: Str, options: Str, exit_code: u8, stdout: Str) {
  with_tool(() => {
    expect run_command("- {options}", input: input) == CommandResult { exit_code, stdout }
  })
}

pub fn refusal(message: Str) -> CommandResult {
  CommandResult { exit_code: 2, stderr: "odds: {message}\n" }
}

pub fn rows_of(table: Str) -> List<List<Str>> {
  table.lines()[1..].map(line => line.words().list())
}

pub fn job_bounds(output: Str) -> List<Text> {
  rows_of(output.cut_text("\n\n").0).map(row => Text(row[4]))
}

// Reads the 27 from the cells "0.27" and "(27)". A job that was never late has only a "0".
pub fn late_runs_in(cells: [Str]) -> Int {
  cells[cells.size - 1].trim_chars(ascii_set("()")).to_int() else panic("not a count")
}
