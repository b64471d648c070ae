// Runs the real main on a simulated machine. The helpers come first, and then the tests of the
// command line and the exit codes. The tests in command/ use the same helpers, a subject to a file.
import random
import server/scenarios { CommandResult, run_command }
import ./command/printed { core_times, kinds_of_time, read_time, times_of }
import ./worlds {
  World, brimming_world, even_job, full_size_world, postponed, random_world, season,
  with_spin_limits,
}

// Both need the whole of a two-core machine.
const two_jobs = "# A comment\npitching 2 0s 4 2ms..4ms\n\nfielding 2 0s 10 1ms\n"

pub fn with_tool(scene: fn()) {
  scenarios.run(main, autostart: false, files: [("jobs", two_jobs)], scene)
}

pub fn expect_report(options: Str, input: Str, expected: Str) {
  with_tool(() => {
    expect run_command(options, input: input) == CommandResult { stdout: expected }
  })
}

// Runs the command on the world's machine and jobs, which it names job0, job1 and so on.
pub fn run_on(world: World, options: Str = "") -> CommandResult {
  var input = ""
  for at, job in world.jobs {
    work = "{job.fastest}us..{job.slowest}us"
    spin = job.spin_limit.map(limit => " spin={limit}us") else ""
    input.add("job{at} {job.threads} {job.arrival}us {job.barriers} {work}{spin}\n")
  }

  Machine { cores, quantum, switch } = world.machine
  run_command("-c {cores} -q {quantum}us -s {switch}us {options}", input: input)
}

pub fn report_on(world: World, options: Str = "") -> Text {
  result = run_on(world, options)
  expect result.exit_code == 0
  result.stdout
}

pub fn refusal(exit_code: u8, message: Str) -> CommandResult {
  CommandResult { exit_code, stderr: "gang: {message}\n" }
}

pub fn out_of_time() -> CommandResult { refusal(1, "the jobs wouldn't finish within 1,000 years") }

// What the command finds under each scheduler, before it prints it.
pub fn gang_outcome_of(world: World) -> Outcome {
  gang_outcome(world.machine, world.jobs, draws_matrix: false, decimals: all_decimals)
}

pub fn independent_outcome_of(world: World) -> Outcome {
  independent_outcome(world.machine, world.jobs)
}

test "the report, from a file or from standard input" with scenarios {
  expected = """
    2 jobs on 2 cores. A turn is 10ms, and a switch takes 1ms.
    Times are in seconds. Spinning and core time are added up over the cores.

                                    Needs      Gang  Independent      Gang  Independent
    Job       Threads   Arrives     alone    finish       finish  spinning     spinning
    pitching        2  0.000000  0.016000  0.028000     0.039000  0.008000     0.010000
    fielding        2  0.000000  0.010000  0.030000     0.041000  0.000000     0.018000

    Core time      Gang          Independent
    useful     0.044000   73.3%     0.044000   53.7%
    spinning   0.008000   13.3%     0.028000   34.1%
    switching  0.008000   13.3%     0.010000   12.2%
    idle       0.000000    0.0%     0.000000    0.0%
    total      0.060000  100.0%     0.082000  100.0%

                          Gang  Independent
    Last finish       0.030000     0.041000
    Mean turnaround   0.029000     0.040000
    Jobs done sooner         2            0

    """
  with_tool(() => {
    expect run_command("jobs --cores 2 --switch 1ms") == CommandResult { stdout: expected }
    expect run_command("-c 2 -s 1ms", input: two_jobs) == CommandResult { stdout: expected }
    expect run_command("- -c 2 -s 1ms", input: two_jobs) == CommandResult { stdout: expected }
  })
}

test "turnaround counts from arrival, and a tie is sooner for neither" with scenarios {
  with_tool(() => {
    printed = run_command("--switch 0s", input: "a 1 5s 1 1s\nb 1 0s 1 2s").stdout
    expect printed.contains("Last finish       6.000000     6.000000\n")
    expect printed.contains("Mean turnaround   1.500000     1.500000\n")
    expect printed.contains("Jobs done sooner         0            0\n")
  })
}

test "the sample morning, with one decimal" with scenarios {
  expected = """
    6 jobs on 16 cores. A turn is 10ms, and a switch takes 100µs.
    Times are in seconds. Spinning and core time are added up over the cores.

                                    Needs    Gang  Independent      Gang  Independent
    Job           Threads  Arrives  alone  finish       finish  spinning     spinning
    playoff-odds       16      0.0    8.0    23.2         53.3       6.4        289.0
    pitching           10      0.0   12.0    31.3         61.3       6.0        174.1
    bullpen             6      0.0    6.0    14.2         25.0       0.0         28.3
    fielding            8      2.0   10.0    29.3         32.9       8.0          9.6
    baserunning         4      5.0   10.0    31.3         51.0       0.0         29.3
    scouting            1      5.0   12.0    26.2         35.9       0.0          0.0

    Core time   Gang          Independent
    useful     395.5   79.0%        395.5   40.3%
    spinning    20.5    4.1%        530.4   54.0%
    switching    4.1    0.8%          7.5    0.8%
    idle        80.8   16.1%         48.0    4.9%
    total      500.9  100.0%        981.4  100.0%

                      Gang  Independent
    Last finish       31.3         61.3
    Mean turnaround   23.9         41.3
    Jobs done sooner     6            0

    """
  expect_report("--decimals 1", season, expected)
}

test "with no decimals there's no point, and a half goes up" with scenarios {
  input = "odds 1 0s 1 499999us\nbullpen 1 2.5s 6 1.2s\n"
  expected = """
    2 jobs on 1 core. A turn is 10ms, and a switch takes 0s.
    Times are in seconds. Spinning and core time are added up over the cores.

                               Needs    Gang  Independent      Gang  Independent
    Job      Threads  Arrives  alone  finish       finish  spinning     spinning
    odds           1        0      0       0            0         0            0
    bullpen        1        3      7      10           10         0            0

    Core time  Gang          Independent
    useful        8   79.4%            8   79.4%
    spinning      0    0.0%            0    0.0%
    switching     0    0.0%            0    0.0%
    idle          2   20.6%            2   20.6%
    total        10  100.0%           10  100.0%

                      Gang  Independent
    Last finish         10           10
    Mean turnaround      4            4
    Jobs done sooner     0            0

    """
  expect_report("--cores 1 --switch 0s -d 0", input, expected)
}

test "a spin limit keeps its six decimals" with scenarios {
  input = "pitching 2 0s 1000 1ms..3ms spin=100us\nscouting 1 4s 1 998ms\n"
  expected = """
    2 jobs on 2 cores. A turn is 10ms, and a switch takes 100µs.
    Times are in seconds. Spinning and core time are added up over the cores.
    Under independent scheduling, a thread sleeps once it has spun for its job's limit.

                                Needs    Gang  Independent      Gang  Independent      Spin  Independent
    Job       Threads  Arrives  alone  finish       finish  spinning     spinning     limit       sleeps
    pitching        2     0.00   3.00    3.00         3.00      2.00         0.10  0.000100         1000
    scouting        1     4.00   1.00    5.00         5.00      0.00         0.00   forever            0

    Core time   Gang          Independent
    useful      5.00   50.0%         5.00   50.0%
    spinning    2.00   20.0%         0.10    1.0%
    switching   0.00    0.0%         0.10    1.0%
    idle        3.00   30.0%         4.80   48.0%
    total      10.00  100.0%        10.00  100.0%

                      Gang  Independent
    Last finish       5.00         5.00
    Mean turnaround   2.00         2.00
    Jobs done sooner     0            0

    """
  expect_report("--cores 2 --decimals 2", input, expected)
}

test "pictures may show the same time, and a job be sooner by less than is printed" with scenarios {
  input = "odds 4 0s 100 2ms\nbullpen 2 15ms 5 1ms\n"
  expected = """
    At 0.0
      row 1  ####  odds

    At 0.0
      row 1  ####  odds
      row 2  ##..  bullpen

    At 0.0
      row 1  ####  odds

    At 0.2
      no jobs

    2 jobs on 4 cores. A turn is 10ms, and a switch takes 100µs.
    Times are in seconds. Spinning and core time are added up over the cores.

                               Needs    Gang  Independent      Gang  Independent
    Job      Threads  Arrives  alone  finish       finish  spinning     spinning
    odds           4      0.0    0.2     0.2          0.2       0.0          0.0
    bullpen        2      0.0    0.0     0.0          0.0       0.0          0.0

    Core time  Gang          Independent
    useful      0.8   98.6%          0.8   97.4%
    spinning    0.0    0.0%          0.0    2.5%
    switching   0.0    0.1%          0.0    0.1%
    idle        0.0    1.2%          0.0    0.0%
    total       0.8  100.0%          0.8  100.0%

                      Gang  Independent
    Last finish        0.2          0.2
    Mean turnaround    0.1          0.1
    Jobs done sooner     1            1

    """
  expect_report("--cores 4 --matrix --decimals 1", input, expected)
}

test "the longest run on the most cores can be rounded" with scenarios {
  with_tool(() => {
    printed = run_command("-c 64 -s 0s -d 0", input: "a 64 {end_of_time - 1}us 1 1us").stdout
    expect core_times(printed, 0, 0) == [0, 0, 0, 64 * end_of_time, 64 * end_of_time]
  })
}

test "six decimals print a time in full" with scenarios {
  input = "fielding 2 1ms 3 1ms..3ms\n"
  expected = """
    1 job on 2 cores. A turn is 10ms, and a switch takes 100µs.
    Times are in seconds. Spinning and core time are added up over the cores.

                                    Needs      Gang  Independent      Gang  Independent
    Job       Threads   Arrives     alone    finish       finish  spinning     spinning
    fielding        2  0.001000  0.009000  0.010100     0.010100  0.006000     0.006000

    Core time      Gang          Independent
    useful     0.012000   59.4%     0.012000   59.4%
    spinning   0.006000   29.7%     0.006000   29.7%
    switching  0.000200    1.0%     0.000200    1.0%
    idle       0.002000    9.9%     0.002000    9.9%
    total      0.020200  100.0%     0.020200  100.0%

                          Gang  Independent
    Last finish       0.010100     0.010100
    Mean turnaround   0.009100     0.009100
    Jobs done sooner         0            0

    """
  expect_report("--cores 2 --decimals 6", input, expected)
}

test "a column adds up even where the nearest times wouldn't" with scenarios {
  with_tool(() => {
    // 0.4 useful and 0.4 idle would both go down, and their total up.
    short = run_command("-c 1 -s 0s -d 0", input: "a 1 400ms 1 400ms").stdout
    expect short.contains("""
      useful        0   50.0%            0   50.0%
      spinning      0    0.0%            0    0.0%
      switching     0    0.0%            0    0.0%
      idle          1   50.0%            1   50.0%
      total         1  100.0%            1  100.0%
      """)

    // 0.55 useful and 0.75 idle would both go up, and their total down.
    over = run_command("-c 1 -s 0s -d 0", input: "a 1 750ms 1 550ms").stdout
    expect over.contains("""
      useful        1   42.3%            1   42.3%
      spinning      0    0.0%            0    0.0%
      switching     0    0.0%            0    0.0%
      idle          0   57.7%            0   57.7%
      total         1  100.0%            1  100.0%
      """)
  })
}

test "equal useful times print alike, though the columns are mended differently" with scenarios {
  expected = """
    6 jobs on 16 cores. A turn is 10ms, and a switch takes 100µs.
    Times are in seconds. Spinning and core time are added up over the cores.
    Under independent scheduling, a thread sleeps once it has spun for its job's limit.

                                    Needs    Gang  Independent      Gang  Independent      Spin  Independent
    Job           Threads  Arrives  alone  finish       finish  spinning     spinning     limit       sleeps
    playoff-odds       16     0.00   8.00   23.24        27.57      6.42         5.92  0.000100        58426
    pitching           10     0.00  12.00   31.30        35.06      6.05         8.63  0.000100        58821
    bullpen             6     0.00   6.00   14.16        19.08      0.00         1.19  0.000100        10404
    fielding            8     2.00  10.00   29.29        18.36      8.01         1.39  0.000100        13643
    baserunning         4     5.00  10.00   31.29        30.42      0.00         2.11  0.000100        19601
    scouting            1     5.00  12.00   26.20        26.02      0.00         0.00  0.000100            0

    Core time    Gang          Independent
    useful     395.53   79.0%       395.53   70.5%
    spinning    20.47    4.1%        19.23    3.4%
    switching    4.08    0.8%        17.78    3.2%
    idle        80.77   16.1%       128.45   22.9%
    total      500.85  100.0%       560.99  100.0%

                       Gang  Independent
    Last finish       31.30        35.06
    Mean turnaround   23.92        24.08
    Jobs done sooner      3            3

    """
  expect_report("--spin 100us -d 2", season, expected)
}

test "useful time stays the nearest, and a tie among the others goes to the higher rows"
    with scenarios {
  expected = """
    1 job on 2 cores. A turn is 500ms, and a switch takes 200ms.
    Times are in seconds. Spinning and core time are added up over the cores.

                           Needs    Gang  Independent      Gang  Independent
    Job  Threads  Arrives  alone  finish       finish  spinning     spinning
    a          2        0      1       1            1         0            0

    Core time  Gang          Independent
    useful        1   53.8%            1   53.8%
    spinning      1   15.4%            1   15.4%
    switching     1   15.4%            1   15.4%
    idle          0   15.4%            0   15.4%
    total         3  100.0%            3  100.0%

                      Gang  Independent
    Last finish          1            1
    Mean turnaround      1            1
    Jobs done sooner     0            0

    """
  options = "--cores 2 --quantum 500ms --switch 200ms -d 0"
  expect_report(options, "a 2 200ms 1 500ms..900ms\n", expected)
}

test "the printed times add up to the cores asked for, until the last job's finish" (seed: u32)
    with scenarios {
  var rng = random.new(seed)
  world = if rng.below(2) == 0 { random_world(edit rng) } else { full_size_world(edit rng) }
  expect_times_add_up(world)
}

test "the printed times add up when threads sleep" (seed: u32) with scenarios {
  var rng = random.new(seed)
  world = random_world(edit rng)
  expect_times_add_up(with_spin_limits(world, edit rng))
}

fn expect_times_add_up(world: World) {
  outcomes = [gang_outcome_of(world), independent_outcome_of(world)]
  with_tool(() => {
    printed = report_on(world)
    job_lines = List.filled_by(world.jobs.size, at => times_of(printed, "job{at}"))
    expect job_lines.map(times => (times[0], times[1]))
      == world.jobs.map(job => (Int(job.arrival), job.barriers * job.slowest))

    for column, outcome in outcomes {
      finishes = job_lines.map(times => times[2 + column])
      expect finishes == outcome.jobs.map(job => Int(job.finish))
      expect job_lines.map(times => times[4 + column]) == outcome.jobs.map(job => Int(job.spinning))

      kinds = kinds_of_time.map(use => times_of(printed, use)[column])
      expect kinds == [outcome.useful, outcome.spinning, outcome.switching, outcome.idle]

      last_finish = times_of(printed, "Last finish")[column]
      expect finishes.max() == last_finish
      expect kinds.sum() == world.machine.cores * last_finish
      expect kinds.sum() == times_of(printed, "total")[column]
    }
  })
}

fn half_up(micros: Int, unit: Int) -> Int { (2 * micros + unit) / (2 * unit) * unit }

test "fewer decimals change only the times, and each column still adds up" (seed: u32)
    with scenarios {
  var rng = random.new(seed)
  world = if rng.below(2) == 0 {
    with_spin_limits(random_world(edit rng), edit rng)
  } else {
    full_size_world(edit rng)
  }

  with_tool(() => {
    exact = report_on(world, "--matrix")
    expect report_on(world, "--matrix --decimals 6") == exact

    decimals = rng.below(6)
    rounded = report_on(world, "--matrix --decimals {decimals}")
    rounded_lines = rounded.lines()
    expect rounded_lines.size == exact.lines().size
    for at, line in exact.lines() { expect_line_rounded(line, rounded_lines[at], decimals) }
    for column in 0..2 { expect_column_rounded(exact, rounded, column, decimals) }
    expect core_times(rounded, 0, decimals)[0] == core_times(rounded, 1, decimals)[0]
  })
}

fn expect_line_rounded(exact: Str, rounded: Str, decimals: Decimals) {
  words = exact.words().list()
  printed = rounded.words().list()
  expect printed.size == words.size
  for at, word in words {
    is_spin_limit = exact.starts_with("job") and at == 8
    if read_time(word, 6) is some(micros) and not is_spin_limit {
      unit = 10.pow(6 - decimals)
      shown = read_time(printed[at], decimals) else panic("a time has the wrong decimals")
      expect (shown - micros).abs() < unit
      if not kinds_of_time[1..].has(words[0]) { expect shown == half_up(micros, unit) }
    } else {
      expect printed[at] == word
    }
  }
}

fn expect_column_rounded(exact: Str, rounded: Str, column: Int, decimals: Decimals) {
  unit = 10.pow(6 - decimals)
  nearest = core_times(exact, column, 6).map(micros => half_up(micros, unit))
  shown = core_times(rounded, column, decimals)
  expect shown[..4].sum() == shown[4]

  // No more of them leave the nearest than have to.
  moved = List.filled_by(5, at => shown[at] != nearest[at]).count(has_moved => has_moved)
  expect moved * unit == (nearest[..4].sum() - nearest[4]).abs()
}

test "a run is refused just if it would outlast the clock" (seed: u32) with scenarios {
  var rng = random.new(seed)
  expect_refused_just_past_the_clock(random_world(edit rng))
}

test "a run with sleepers is refused just if it would outlast the clock" (seed: u32)
    with scenarios {
  var rng = random.new(seed)
  world = random_world(edit rng)
  expect_refused_just_past_the_clock(with_spin_limits(world, edit rng))
}

// A delay of whole quanta keeps the cores' timers in step, and so changes nothing else.
fn expect_refused_just_past_the_clock(world: World) {
  quantum = world.machine.quantum
  with_tool(() => {
    finishes = times_of(report_on(world), "Last finish")
    longest_delay = (end_of_time - max(finishes[0], finishes[1])) / quantum * quantum
    expect times_of(report_on(postponed(world, longest_delay)), "Last finish")
      == finishes.map(finish => finish + longest_delay)
    expect run_on(postponed(world, longest_delay + quantum)) == out_of_time()
  })
}

test "jobs that plainly outlast the clock are refused at once, with no pictures" with scenarios {
  with_tool(() => {
    for input in ["a 16 0s 1 600y\nb 16 0s 1 600y\n", "a 16 999y 1 2y\n"] {
      for options in ["", "--matrix"] { expect run_command(options, input: input) == out_of_time() }

      expect run_command("", input: "{input}c 0 0s 1 1ms\n").stderr.contains("THREADS must be")
    }
  })
}

test "a run is refused before it begins just if a job, or all together, need more than the clock" (
  seed: u32,
) with scenarios {
  var rng = random.new(seed)
  world = brimming_world(edit rng)
  speck = even_job(1, 0, 1, 1)
  with_tool(() => {
    expect run_on(world, "--matrix").stdout.starts_with("At ")
    for too_much in [
      postponed(world, 1),
      World { ..world, jobs: world.jobs + [speck] },
      World { ..world, jobs: List.filled(6, world.jobs).flat_map(some_jobs => some_jobs) },
    ] {
      expect run_on(too_much, "--matrix") == out_of_time()
    }
  })
}

test "--matrix draws each change before the report, with fills and merges" with scenarios {
  input = "a 2 0s 1 10ms\nb 2 0s 1 50ms\nc 2 0s 1 50ms\nd 2 0s 1 20ms\n"
  pictures = """
    At 0.000000
      row 1  ##..  a
             ..##  b
      row 2  ##..  c
             ..##  d

    At 0.010000
      row 1  ##..  c
             ..##  d
      row 2  ..##  b
             ++..  c

    At 0.040000
      row 1  ..##  b
             ##..  c

    At 0.060000
      row 1  ..##  b

    At 0.070000
      no jobs


    """
  with_tool(() => {
    plain = run_command("-c 4 -s 0s", input: input).stdout
    expect run_command("-c 4 -s 0s --matrix", input: input)
      == CommandResult { stdout: pictures + plain }
  })
}

test "--matrix shows the machine falling idle" with scenarios {
  with_tool(() => {
    printed = run_command("-c 2 -s 0s --matrix", input: "a 2 0s 1 1s\nb 2 1h 1 1s").stdout
    expect printed.contains("  row 1  ##  a\n\nAt 1.000000\n  no jobs\n\nAt 3600.000000\n")
  })
}

data Drawn { time: Int, words: List<Text> }

fn pictures_in(printed: Str) -> List<Drawn> {
  var pictures = List<Drawn>()
  for block in printed.split_text("\n\n") {
    if not block.starts_with("At ") { break }
    pictures.push(Drawn {
      time: times_of(block, "At")[0],
      words: block.words().map(word => "{word}"),
    })
  }

  pictures
}

test "the pictures show each job's arrival and its finish, less than a turn late" (seed: u32)
    with scenarios {
  var rng = random.new(seed)
  world = random_world(edit rng)
  outcome = gang_outcome_of(world)
  with_tool(() => {
    pictures = pictures_in(report_on(world, "--matrix"))
    for at, job in world.jobs {
      is_drawn = pictures.map(each => each.words.has("job{at}"))
      comes = is_drawn.find(true) else panic("the job is never drawn")
      goes = comes + is_drawn.count(each => each)
      expect goes < pictures.size and not is_drawn[comes..goes].has(false)
      expect 0 <= pictures[comes].time - job.arrival < world.machine.quantum
      expect 0 <= pictures[goes].time - outcome.jobs[at].finish < world.machine.quantum
    }
  })
}

test "a comment that ends in a carriage return doesn't hide the next job" with scenarios {
  with_tool(() => {
    printed = run_command("", input: "a 1 0s 1 1ms # nightly\rb 1 0s 1 1ms\r").stdout
    expect printed.starts_with("2 jobs ")
  })
}

test "comments, blank lines and line endings change neither the jobs nor a line's number" (
  seed: u32,
) with scenarios {
  var rng = random.new(seed), plain = "", dressed = "", line_count = 0
  for at in 0..rng.between(1, 6) {
    job = "job{at} {rng.between(1, 16)} 0s 1 1ms"
    plain.add("{job}\n")
    lines = [
      job + ["", " ", "#", " # nightly"][rng.below(4)],
      [" ", "# a 1 0s 1 1ms"][rng.below(2)],
    ]
    for line in lines[..rng.between(1, 2)] {
      dressed.add(line + ["\n", "\r\n", "\r"][rng.below(3)])
      line_count += 1
    }
  }

  with_tool(() => {
    expected = run_command("", input: plain)
    expect expected.exit_code == 0 and run_command("", input: dressed) == expected
    expect run_command("", input: dressed + "last 0 0s 1 1ms")
      == refusal(1, "line {line_count + 1}: THREADS must be a whole number, 1 or more")
  })
}

test "a name can't send control codes to the terminal" with scenarios {
  with_tool(() => {
    result = run_command("--matrix", input: "a\u{1b}[2J 1 0s 1 1ms")
    expect result.exit_code == 0 and not result.stdout.has(0x1b)
  })
}

test "a mistake in the jobs exits with 1" with scenarios {
  with_tool(() => {
    expect run_command("jobs --cores 1")
      == refusal(1, "line 2: the job has more threads than the machine has cores (see --cores)")
    expect run_command("", input: "a 2 0s 1 1ms spin=1ms\nb 2 0s 1 1ms spin=soon\n")
      == refusal(1, "line 2: {Problem.bad_spin.message}")
    expect run_command("", input: "# nothing\n") == refusal(1, "there are no jobs to schedule")
    expect run_command("", input: "late 1 1000y 1 1us") == out_of_time()
  })
}

test "a fraction of a microsecond is refused in WORK and in spin=" with scenarios {
  with_tool(() => {
    for work in ["1900ns", "1100ns..1900ns", "1100ns..2us", "1us..1900ns", "1.0000000001us"] {
      expect run_command("", input: "a 8 0s 1000000000 {work}\n")
        == refusal(1, "line 1: WORK must be in whole microseconds")
    }

    expect run_command("", input: "a 2 0s 1 1ms spin=2us\nb 2 0s 1 1ms spin=1500ns\n")
      == refusal(1, "line 2: spin= must be in whole microseconds")
  })
}

test "whole microseconds may be in any unit, and an arrival is rounded down" with scenarios {
  input = "a 2 1900ns 1000 2000ns..0.005ms spin=3000ns\n"
  expected = """
    1 job on 2 cores. A turn is 10ms, and a switch takes 100µs.
    Times are in seconds. Spinning and core time are added up over the cores.
    Under independent scheduling, a thread sleeps once it has spun for its job's limit.

                               Needs      Gang  Independent      Gang  Independent      Spin  Independent
    Job  Threads   Arrives     alone    finish       finish  spinning     spinning     limit       sleeps
    a          2  0.000001  0.005000  0.005101     0.005101  0.003000     0.003000  0.000003            0

    Core time      Gang          Independent
    useful     0.007000   68.6%     0.007000   68.6%
    spinning   0.003000   29.4%     0.003000   29.4%
    switching  0.000200    2.0%     0.000200    2.0%
    idle       0.000002    0.0%     0.000002    0.0%
    total      0.010202  100.0%     0.010202  100.0%

                          Gang  Independent
    Last finish       0.005101     0.005101
    Mean turnaround   0.005100     0.005100
    Jobs done sooner         0            0

    """
  expect_report("--cores 2", input, expected)
}

test "a wrong option or a missing file exits with 2" with scenarios {
  with_tool(() => {
    expect run_command("x") == refusal(2, "\"x\": no such file or folder")
    for (options, message) in [
      ("--cores 0", "--cores must be 1 to 64"),
      ("--cores 65", "--cores must be 1 to 64"),
      ("--switch=-1us", "--switch has to be a length of time"),
      ("--quantum 100us", "--switch must be shorter than --quantum"),
      ("--quantum 1001y", "--quantum can't be more than 1,000 years"),
      ("--spin 1500ns", "--spin has to be a length of time"),
      ("--spin=-1us", "--spin has to be a length of time"),
      ("--spin forever", "--spin has to be a length of time"),
      ("--spin 1000y1us", "--spin can't be more than 1,000 years"),
      ("--decimals 7", "--decimals must be 0 to 6"),
      ("--decimals -1", "--decimals must be 0 to 6"),
      ("--decimals 1.5", "--decimals has to be an integer"),
      ("-d 7", "--decimals must be 0 to 6"),
      ("-d two", "--decimals has to be an integer"),
    ] {
      result = run_command("jobs {options}")
      expect result.exit_code == 2 and result.stdout == "" and result.stderr.contains(message)
    }
  })
}
