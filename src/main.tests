// Runs the real main on a simulated machine. The helpers come first, and then the tests of the
// command line and the exit codes. The tests in command/ use the same helpers, a subject to a file.
import server/scenarios { CommandResult, run_command }
import ./worlds { World }

// Both need the whole of a two-core machine.
const two_jobs = "# A comment\npitching 2 0s 4 2ms..4ms\n\nfielding 2 0s 10 1ms\n"

pub fn with_tool(scene: fn()) {
  scenarios.run(main, autostart: false, files: [("jobs", two_jobs)], scene)
}

pub fn expect_report(options: Str, input: Str, expected: Str) {
  with_tool(() => {
    expect run_command(options, input: input) == CommandResult { stdout: expected }
  })
}

// Runs the command on the world's machine and jobs, which it names job0, job1 and so on.
pub fn run_on(world: World, options: Str = "") -> CommandResult {
  var input = ""
  for at, job in world.jobs {
    work = "{job.fastest}us..{job.slowest}us"
    spin = job.spin_limit.map(limit => " spin={limit}us") else ""
    input.add("job{at} {job.threads} {job.arrival}us {job.barriers} {work}{spin}\n")
  }

  Machine { cores, quantum, switch } = world.machine
  run_command("-c {cores} -q {quantum}us -s {switch}us {options}", input: input)
}

pub fn report_on(world: World, options: Str = "") -> Text {
  result = run_on(world, options)
  expect result.exit_code == 0
  result.stdout
}

pub fn refusal(exit_code: u8, message: Str) -> CommandResult {
  CommandResult { exit_code, stderr: "gang: {message}\n" }
}

pub fn out_of_time() -> CommandResult { refusal(1, "the jobs wouldn't finish within 1,000 years") }

// What the command finds under each scheduler, before it prints it.
pub fn gang_outcome_of(world: World) -> Outcome {
  gang_outcome(world.machine, world.jobs, draws_matrix: false, decimals: all_decimals)
}

pub fn independent_outcome_of(world: World) -> Outcome {
  independent_outcome(world.machine, world.jobs)
}

test "the report, from a file or from standard input" with scenarios {
  expected = """
    2 jobs on 2 cores. A turn is 10ms, and a switch takes 1ms.
    Times are in seconds. Spinning and core time are added up over the cores.

                                    Needs      Gang  Independent      Gang  Independent
    Job       Threads   Arrives     alone    finish       finish  spinning     spinning
    pitching        2  0.000000  0.016000  0.028000     0.039000  0.008000     0.010000
    fielding        2  0.000000  0.010000  0.030000     0.041000  0.000000     0.018000

    Core time      Gang          Independent
    useful     0.044000   73.3%     0.044000   53.7%
    spinning   0.008000   13.3%     0.028000   34.1%
    switching  0.008000   13.3%     0.010000   12.2%
    idle       0.000000    0.0%     0.000000    0.0%
    total      0.060000  100.0%     0.082000  100.0%

                          Gang  Independent
    Last finish       0.030000     0.041000
    Mean turnaround   0.029000     0.040000
    Jobs done sooner         2            0

    """
  with_tool(() => {
    expect run_command("jobs --cores 2 --switch 1ms") == CommandResult { stdout: expected }
    expect run_command("-c 2 -s 1ms", input: two_jobs) == CommandResult { stdout: expected }
    expect run_command("- -c 2 -s 1ms", input: two_jobs) == CommandResult { stdout: expected }
  })
}

test "a mistake in the jobs exits with 1" with scenarios {
  with_tool(() => {
    expect run_command("jobs --cores 1")
      == refusal(1, "line 2: the job has more threads than the machine has cores (see --cores)")
    expect run_command("", input: "a 2 0s 1 1ms spin=1ms\nb 2 0s 1 1ms spin=soon\n")
      == refusal(1, "line 2: {Problem.bad_spin.message}")
    expect run_command("", input: "# nothing\n") == refusal(1, "there are no jobs to schedule")
    expect run_command("", input: "late 1 1000y 1 1us") == out_of_time()
  })
}

test "a wrong option or a missing file exits with 2" with scenarios {
  with_tool(() => {
    expect run_command("x") == refusal(2, "\"x\": no such file or folder")
    for (options, message) in [
      ("--cores 0", "--cores must be 1 to 64"),
      ("--cores 65", "--cores must be 1 to 64"),
      ("--switch=-1us", "--switch has to be a length of time"),
      ("--quantum 100us", "--switch must be shorter than --quantum"),
      ("--quantum 1001y", "--quantum can't be more than 1,000 years"),
      ("--spin 1500ns", "--spin has to be a length of time"),
      ("--spin=-1us", "--spin has to be a length of time"),
      ("--spin forever", "--spin has to be a length of time"),
      ("--spin 1000y1us", "--spin can't be more than 1,000 years"),
      ("--decimals 7", "--decimals must be 0 to 6"),
      ("--decimals -1", "--decimals must be 0 to 6"),
      ("--decimals 1.5", "--decimals has to be an integer"),
      ("-d 7", "--decimals must be 0 to 6"),
      ("-d two", "--decimals has to be an integer"),
    ] {
      result = run_command("jobs {options}")
      expect result.exit_code == 2 and result.stdout == "" and result.stderr.contains(message)
    }
  })
}
