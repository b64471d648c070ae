// Runs the real main on a simulated machine. The helpers come first, and then the tests of the
// command line and the exit codes. The tests in command/ use the same helpers, a subject to a file.
import random
import server/scenarios { CommandResult, run_command }
import ./command/printed { kinds_of_time, times_of }
import ./worlds {
  World, brimming_world, even_job, full_size_world, postponed, random_world, with_spin_limits,
}

// Both need the whole of a two-core machine.
const two_jobs = "# A comment\npitching 2 0s 4 2ms..4ms\n\nfielding 2 0s 10 1ms\n"

pub fn with_tool(scene: fn()) {
  scenarios.run(main, autostart: false, files: [("jobs", two_jobs)], scene)
}

pub fn expect_report(options: Str, input: Str, expected: Str) {
  with_tool(() => {
    expect run_command(options, input: input) == CommandResult { stdout: expected }
  })
}

// Runs the command on the world's machine and jobs, which it names job0, job1 and so on.
pub fn run_on(world: World, options: Str = "") -> CommandResult {
  var input = ""
  for at, job in world.jobs {
    work = "{job.fastest}us..{job.slowest}us"
    spin = job.spin_limit.map(limit => " spin={limit}us") else ""
    input.add("job{at} {job.threads} {job.arrival}us {job.barriers} {work}{spin}\n")
  }

  Machine { cores, quantum, switch } = world.machine
  run_command("-c {cores} -q {quantum}us -s {switch}us {options}", input: input)
}

pub fn report_on(world: World, options: Str = "") -> Text {
  result = run_on(world, options)
  expect result.exit_code == 0
  result.stdout
}

pub fn refusal(exit_code: u8, message: Str) -> CommandResult {
  CommandResult { exit_code, stderr: "gang: {message}\n" }
}

pub fn out_of_time() -> CommandResult { refusal(1, "the jobs wouldn't finish within 1,000 years") }

// What the command finds under each scheduler, before it prints it.
pub fn gang_outcome_of(world: World) -> Outcome {
  gang_outcome(world.machine, world.jobs, draws_matrix: false, decimals: all_decimals)
}

pub fn independent_outcome_of(world: World) -> Outcome {
  independent_outcome(world.machine, world.jobs)
}

test "the report, from a file or from standard input" with scenarios {
  expected = """
    2 jobs on 2 cores. A turn is 10ms, and a switch takes 1ms.
    Times are in seconds. Spinning and core time are added up over the cores.

                                    Needs      Gang  Independent      Gang  Independent
    Job       Threads   Arrives     alone    finish       finish  spinning     spinning
    pitching        2  0.000000  0.016000  0.028000     0.039000  0.008000     0.010000
    fielding        2  0.000000  0.010000  0.030000     0.041000  0.000000     0.018000

    Core time      Gang          Independent
    useful     0.044000   73.3%     0.044000   53.7%
    spinning   0.008000   13.3%     0.028000   34.1%
    switching  0.008000   13.3%     0.010000   12.2%
    idle       0.000000    0.0%     0.000000    0.0%
    total      0.060000  100.0%     0.082000  100.0%

                          Gang  Independent
    Last finish       0.030000     0.041000
    Mean turnaround   0.029000     0.040000
    Jobs done sooner         2            0

    """
  with_tool(() => {
    expect run_command("jobs --cores 2 --switch 1ms") == CommandResult { stdout: expected }
    expect run_command("-c 2 -s 1ms", input: two_jobs) == CommandResult { stdout: expected }
    expect run_command("- -c 2 -s 1ms", input: two_jobs) == CommandResult { stdout: expected }
  })
}

test "turnaround counts from arrival, and a tie is sooner for neither" with scenarios {
  with_tool(() => {
    printed = run_command("--switch 0s", input: "a 1 5s 1 1s\nb 1 0s 1 2s").stdout
    expect printed.contains("Last finish       6.000000     6.000000\n")
    expect printed.contains("Mean turnaround   1.500000     1.500000\n")
    expect printed.contains("Jobs done sooner         0            0\n")
  })
}

test "the printed times add up to the cores asked for, until the last job's finish" (seed: u32)
    with scenarios {
  var rng = random.new(seed)
  world = if rng.below(2) == 0 { random_world(edit rng) } else { full_size_world(edit rng) }
  expect_times_add_up(world)
}

test "the printed times add up when threads sleep" (seed: u32) with scenarios {
  var rng = random.new(seed)
  world = random_world(edit rng)
  expect_times_add_up(with_spin_limits(world, edit rng))
}

fn expect_times_add_up(world: World) {
  outcomes = [gang_outcome_of(world), independent_outcome_of(world)]
  with_tool(() => {
    printed = report_on(world)
    job_lines = List.filled_by(world.jobs.size, at => times_of(printed, "job{at}"))
    expect job_lines.map(times => (times[0], times[1]))
      == world.jobs.map(job => (Int(job.arrival), job.barriers * job.slowest))

    for column, outcome in outcomes {
      finishes = job_lines.map(times => times[2 + column])
      expect finishes == outcome.jobs.map(job => Int(job.finish))
      expect job_lines.map(times => times[4 + column]) == outcome.jobs.map(job => Int(job.spinning))

      kinds = kinds_of_time.map(use => times_of(printed, use)[column])
      expect kinds == [outcome.useful, outcome.spinning, outcome.switching, outcome.idle]

      last_finish = times_of(printed, "Last finish")[column]
      expect finishes.max() == last_finish
      expect kinds.sum() == world.machine.cores * last_finish
      expect kinds.sum() == times_of(printed, "total")[column]
    }
  })
}

test "a run is refused just if it would outlast the clock" (seed: u32) with scenarios {
  var rng = random.new(seed)
  expect_refused_just_past_the_clock(random_world(edit rng))
}

test "a run with sleepers is refused just if it would outlast the clock" (seed: u32)
    with scenarios {
  var rng = random.new(seed)
  world = random_world(edit rng)
  expect_refused_just_past_the_clock(with_spin_limits(world, edit rng))
}

// A delay of whole quanta keeps the cores' timers in step, and so changes nothing else.
fn expect_refused_just_past_the_clock(world: World) {
  quantum = world.machine.quantum
  with_tool(() => {
    finishes = times_of(report_on(world), "Last finish")
    longest_delay = (end_of_time - max(finishes[0], finishes[1])) / quantum * quantum
    expect times_of(report_on(postponed(world, longest_delay)), "Last finish")
      == finishes.map(finish => finish + longest_delay)
    expect run_on(postponed(world, longest_delay + quantum)) == out_of_time()
  })
}

test "jobs that plainly outlast the clock are refused at once, with no pictures" with scenarios {
  with_tool(() => {
    for input in ["a 16 0s 1 600y\nb 16 0s 1 600y\n", "a 16 999y 1 2y\n"] {
      for options in ["", "--matrix"] { expect run_command(options, input: input) == out_of_time() }

      expect run_command("", input: "{input}c 0 0s 1 1ms\n").stderr.contains("THREADS must be")
    }
  })
}

test "a run is refused before it begins just if a job, or all together, need more than the clock" (
  seed: u32,
) with scenarios {
  var rng = random.new(seed)
  world = brimming_world(edit rng)
  speck = even_job(1, 0, 1, 1)
  with_tool(() => {
    expect run_on(world, "--matrix").stdout.starts_with("At ")
    for too_much in [
      postponed(world, 1),
      World { ..world, jobs: world.jobs + [speck] },
      World { ..world, jobs: List.filled(6, world.jobs).flat_map(some_jobs => some_jobs) },
    ] {
      expect run_on(too_much, "--matrix") == out_of_time()
    }
  })
}

test "--matrix draws each change before the report, with fills and merges" with scenarios {
  input = "a 2 0s 1 10ms\nb 2 0s 1 50ms\nc 2 0s 1 50ms\nd 2 0s 1 20ms\n"
  pictures = """
    At 0.000000
      row 1  ##..  a
             ..##  b
      row 2  ##..  c
             ..##  d

    At 0.010000
      row 1  ##..  c
             ..##  d
      row 2  ..##  b
             ++..  c

    At 0.040000
      row 1  ..##  b
             ##..  c

    At 0.060000
      row 1  ..##  b

    At 0.070000
      no jobs


    """
  with_tool(() => {
    plain = run_command("-c 4 -s 0s", input: input).stdout
    expect run_command("-c 4 -s 0s --matrix", input: input)
      == CommandResult { stdout: pictures + plain }
  })
}

test "--matrix shows the machine falling idle" with scenarios {
  with_tool(() => {
    printed = run_command("-c 2 -s 0s --matrix", input: "a 2 0s 1 1s\nb 2 1h 1 1s").stdout
    expect printed.contains("  row 1  ##  a\n\nAt 1.000000\n  no jobs\n\nAt 3600.000000\n")
  })
}

data Drawn { time: Int, words: List<Text> }

fn pictures_in(printed: Str) -> List<Drawn> {
  var pictures = List<Drawn>()
  for block in printed.split_text("\n\n") {
    if not block.starts_with("At ") { break }
    pictures.push(Drawn {
      time: times_of(block, "At")[0],
      words: block.words().map(word => "{word}"),
    })
  }

  pictures
}

test "the pictures show each job's arrival and its finish, less than a turn late" (seed: u32)
    with scenarios {
  var rng = random.new(seed)
  world = random_world(edit rng)
  outcome = gang_outcome_of(world)
  with_tool(() => {
    pictures = pictures_in(report_on(world, "--matrix"))
    for at, job in world.jobs {
      is_drawn = pictures.map(each => each.words.has("job{at}"))
      comes = is_drawn.find(true) else panic("the job is never drawn")
      goes = comes + is_drawn.count(each => each)
      expect goes < pictures.size and not is_drawn[comes..goes].has(false)
      expect 0 <= pictures[comes].time - job.arrival < world.machine.quantum
      expect 0 <= pictures[goes].time - outcome.jobs[at].finish < world.machine.quantum
    }
  })
}

test "a comment that ends in a carriage return doesn't hide the next job" with scenarios {
  with_tool(() => {
    printed = run_command("", input: "a 1 0s 1 1ms # nightly\rb 1 0s 1 1ms\r").stdout
    expect printed.starts_with("2 jobs ")
  })
}

test "comments, blank lines and line endings change neither the jobs nor a line's number" (
  seed: u32,
) with scenarios {
  var rng = random.new(seed), plain = "", dressed = "", line_count = 0
  for at in 0..rng.between(1, 6) {
    job = "job{at} {rng.between(1, 16)} 0s 1 1ms"
    plain.add("{job}\n")
    lines = [
      job + ["", " ", "#", " # nightly"][rng.below(4)],
      [" ", "# a 1 0s 1 1ms"][rng.below(2)],
    ]
    for line in lines[..rng.between(1, 2)] {
      dressed.add(line + ["\n", "\r\n", "\r"][rng.below(3)])
      line_count += 1
    }
  }

  with_tool(() => {
    expected = run_command("", input: plain)
    expect expected.exit_code == 0 and run_command("", input: dressed) == expected
    expect run_command("", input: dressed + "last 0 0s 1 1ms")
      == refusal(1, "line {line_count + 1}: THREADS must be a whole number, 1 or more")
  })
}

test "a name can't send control codes to the terminal" with scenarios {
  with_tool(() => {
    result = run_command("--matrix", input: "a\u{1b}[2J 1 0s 1 1ms")
    expect result.exit_code == 0 and not result.stdout.has(0x1b)
  })
}

test "a mistake in the jobs exits with 1" with scenarios {
  with_tool(() => {
    expect run_command("jobs --cores 1")
      == refusal(1, "line 2: the job has more threads than the machine has cores (see --cores)")
    expect run_command("", input: "a 2 0s 1 1ms spin=1ms\nb 2 0s 1 1ms spin=soon\n")
      == refusal(1, "line 2: {Problem.bad_spin.message}")
    expect run_command("", input: "# nothing\n") == refusal(1, "there are no jobs to schedule")
    expect run_command("", input: "late 1 1000y 1 1us") == out_of_time()
  })
}

test "a fraction of a microsecond is refused in WORK and in spin=" with scenarios {
  with_tool(() => {
    for work in ["1900ns", "1100ns..1900ns", "1100ns..2us", "1us..1900ns", "1.0000000001us"] {
      expect run_command("", input: "a 8 0s 1000000000 {work}\n")
        == refusal(1, "line 1: WORK must be in whole microseconds")
    }

    expect run_command("", input: "a 2 0s 1 1ms spin=2us\nb 2 0s 1 1ms spin=1500ns\n")
      == refusal(1, "line 2: spin= must be in whole microseconds")
  })
}

test "whole microseconds may be in any unit, and an arrival is rounded down" with scenarios {
  input = "a 2 1900ns 1000 2000ns..0.005ms spin=3000ns\n"
  expected = """
    1 job on 2 cores. A turn is 10ms, and a switch takes 100µs.
    Times are in seconds. Spinning and core time are added up over the cores.
    Under independent scheduling, a thread sleeps once it has spun for its job's limit.

                               Needs      Gang  Independent      Gang  Independent      Spin  Independent
    Job  Threads   Arrives     alone    finish       finish  spinning     spinning     limit       sleeps
    a          2  0.000001  0.005000  0.005101     0.005101  0.003000     0.003000  0.000003            0

    Core time      Gang          Independent
    useful     0.007000   68.6%     0.007000   68.6%
    spinning   0.003000   29.4%     0.003000   29.4%
    switching  0.000200    2.0%     0.000200    2.0%
    idle       0.000002    0.0%     0.000002    0.0%
    total      0.010202  100.0%     0.010202  100.0%

                          Gang  Independent
    Last finish       0.005101     0.005101
    Mean turnaround   0.005100     0.005100
    Jobs done sooner         0            0

    """
  expect_report("--cores 2", input, expected)
}

test "a wrong option or a missing file exits with 2" with scenarios {
  with_tool(() => {
    expect run_command("x") == refusal(2, "\"x\": no such file or folder")
    for (options, message) in [
      ("--cores 0", "--cores must be 1 to 64"),
      ("--cores 65", "--cores must be 1 to 64"),
      ("--switch=-1us", "--switch has to be a length of time"),
      ("--quantum 100us", "--switch must be shorter than --quantum"),
      ("--quantum 1001y", "--quantum can't be more than 1,000 years"),
      ("--spin 1500ns", "--spin has to be a length of time"),
      ("--spin=-1us", "--spin has to be a length of time"),
      ("--spin forever", "--spin has to be a length of time"),
      ("--spin 1000y1us", "--spin can't be more than 1,000 years"),
      ("--decimals 7", "--decimals must be 0 to 6"),
      ("--decimals -1", "--decimals must be 0 to 6"),
      ("--decimals 1.5", "--decimals has to be an integer"),
      ("-d 7", "--decimals must be 0 to 6"),
      ("-d two", "--decimals has to be an integer"),
    ] {
      result = run_command("jobs {options}")
      expect result.exit_code == 2 and result.stdout == "" and result.stderr.contains(message)
    }
  })
}
