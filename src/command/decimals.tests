// How --decimals rounds the times that are printed.
import random
import server/scenarios { run_command }
import ../machine { end_of_time }
import ../main { expect_report, report_on, with_tool }
import ../rounding { Decimals }
import ../worlds { full_size_world, random_world, season, with_spin_limits }
import ./printed { core_times, kinds_of_time, read_time }

fn half_up(micros: Int, unit: Int) -> Int { (2 * micros + unit) / (2 * unit) * unit }

fn expect_line_rounded(exact: Str, rounded: Str, decimals: Decimals) {
  words = exact.words().list()
  printed = rounded.words().list()
  expect printed.size == words.size
  for at, word in words {
    is_spin_limit = exact.starts_with("job") and at == 8
    if read_time(word, 6) is some(micros) and not is_spin_limit {
      unit = 10.pow(6 - decimals)
      shown = read_time(printed[at], decimals) else panic("a time has the wrong decimals")
      expect (shown - micros).abs() < unit
      if not kinds_of_time[1..].has(words[0]) { expect shown == half_up(micros, unit) }
    } else {
      expect printed[at] == word
    }
  }
}

fn expect_column_rounded(exact: Str, rounded: Str, column: Int, decimals: Decimals) {
  unit = 10.pow(6 - decimals)
  nearest = core_times(exact, column, 6).map(micros => half_up(micros, unit))
  shown = core_times(rounded, column, decimals)
  expect shown[..4].sum() == shown[4]

  // No more of them leave the nearest than have to.
  moved = List.filled_by(5, at => shown[at] != nearest[at]).count(has_moved => has_moved)
  expect moved * unit == (nearest[..4].sum() - nearest[4]).abs()
}

test "six decimals print a time in full" with scenarios {
  input = "fielding 2 1ms 3 1ms..3ms\n"
  expected = """
    1 job on 2 cores. A turn is 10ms, and a switch takes 100µs.
    Times are in seconds. Spinning and core time are added up over the cores.

                                    Needs      Gang  Independent      Gang  Independent
    Job       Threads   Arrives     alone    finish       finish  spinning     spinning
    fielding        2  0.001000  0.009000  0.010100     0.010100  0.006000     0.006000

    Core time      Gang          Independent
    useful     0.012000   59.4%     0.012000   59.4%
    spinning   0.006000   29.7%     0.006000   29.7%
    switching  0.000200    1.0%     0.000200    1.0%
    idle       0.002000    9.9%     0.002000    9.9%
    total      0.020200  100.0%     0.020200  100.0%

                          Gang  Independent
    Last finish       0.010100     0.010100
    Mean turnaround   0.009100     0.009100
    Jobs done sooner         0            0

    """
  expect_report("--cores 2 --decimals 6", input, expected)
}

test "the sample morning, with one decimal" with scenarios {
  expected = """
    6 jobs on 16 cores. A turn is 10ms, and a switch takes 100µs.
    Times are in seconds. Spinning and core time are added up over the cores.

                                    Needs    Gang  Independent      Gang  Independent
    Job           Threads  Arrives  alone  finish       finish  spinning     spinning
    playoff-odds       16      0.0    8.0    23.2         53.3       6.4        289.0
    pitching           10      0.0   12.0    31.3         61.3       6.0        174.1
    bullpen             6      0.0    6.0    14.2         25.0       0.0         28.3
    fielding            8      2.0   10.0    29.3         32.9       8.0          9.6
    baserunning         4      5.0   10.0    31.3         51.0       0.0         29.3
    scouting            1      5.0   12.0    26.2         35.9       0.0          0.0

    Core time   Gang          Independent
    useful     395.5   79.0%        395.5   40.3%
    spinning    20.5    4.1%        530.4   54.0%
    switching    4.1    0.8%          7.5    0.8%
    idle        80.8   16.1%         48.0    4.9%
    total      500.9  100.0%        981.4  100.0%

                      Gang  Independent
    Last finish       31.3         61.3
    Mean turnaround   23.9         41.3
    Jobs done sooner     6            0

    """
  expect_report("--decimals 1", season, expected)
}

test "with no decimals there's no point, and a half goes up" with scenarios {
  input = "odds 1 0s 1 499999us\nbullpen 1 2.5s 6 1.2s\n"
  expected = """
    2 jobs on 1 core. A turn is 10ms, and a switch takes 0s.
    Times are in seconds. Spinning and core time are added up over the cores.

                               Needs    Gang  Independent      Gang  Independent
    Job      Threads  Arrives  alone  finish       finish  spinning     spinning
    odds           1        0      0       0            0         0            0
    bullpen        1        3      7      10           10         0            0

    Core time  Gang          Independent
    useful        8   79.4%            8   79.4%
    spinning      0    0.0%            0    0.0%
    switching     0    0.0%            0    0.0%
    idle          2   20.6%            2   20.6%
    total        10  100.0%           10  100.0%

                      Gang  Independent
    Last finish         10           10
    Mean turnaround      4            4
    Jobs done sooner     0            0

    """
  expect_report("--cores 1 --switch 0s -d 0", input, expected)
}

test "a spin limit keeps its six decimals" with scenarios {
  input = "pitching 2 0s 1000 1ms..3ms spin=100us\nscouting 1 4s 1 998ms\n"
  expected = """
    2 jobs on 2 cores. A turn is 10ms, and a switch takes 100µs.
    Times are in seconds. Spinning and core time are added up over the cores.
    Under independent scheduling, a thread sleeps once it has spun for its job's limit.

                                Needs    Gang  Independent      Gang  Independent      Spin  Independent
    Job       Threads  Arrives  alone  finish       finish  spinning     spinning     limit       sleeps
    pitching        2     0.00   3.00    3.00         3.00      2.00         0.10  0.000100         1000
    scouting        1     4.00   1.00    5.00         5.00      0.00         0.00   forever            0

    Core time   Gang          Independent
    useful      5.00   50.0%         5.00   50.0%
    spinning    2.00   20.0%         0.10    1.0%
    switching   0.00    0.0%         0.10    1.0%
    idle        3.00   30.0%         4.80   48.0%
    total      10.00  100.0%        10.00  100.0%

                      Gang  Independent
    Last finish       5.00         5.00
    Mean turnaround   2.00         2.00
    Jobs done sooner     0            0

    """
  expect_report("--cores 2 --decimals 2", input, expected)
}

test "pictures may show the same time, and a job be sooner by less than is printed" with scenarios {
  input = "odds 4 0s 100 2ms\nbullpen 2 15ms 5 1ms\n"
  expected = """
    At 0.0
      row 1  ####  odds

    At 0.0
      row 1  ####  odds
      row 2  ##..  bullpen

    At 0.0
      row 1  ####  odds

    At 0.2
      no jobs

    2 jobs on 4 cores. A turn is 10ms, and a switch takes 100µs.
    Times are in seconds. Spinning and core time are added up over the cores.

                               Needs    Gang  Independent      Gang  Independent
    Job      Threads  Arrives  alone  finish       finish  spinning     spinning
    odds           4      0.0    0.2     0.2          0.2       0.0          0.0
    bullpen        2      0.0    0.0     0.0          0.0       0.0          0.0

    Core time  Gang          Independent
    useful      0.8   98.6%          0.8   97.4%
    spinning    0.0    0.0%          0.0    2.5%
    switching   0.0    0.1%          0.0    0.1%
    idle        0.0    1.2%          0.0    0.0%
    total       0.8  100.0%          0.8  100.0%

                      Gang  Independent
    Last finish        0.2          0.2
    Mean turnaround    0.1          0.1
    Jobs done sooner     1            1

    """
  expect_report("--cores 4 --matrix --decimals 1", input, expected)
}

test "the longest run on the most cores can be rounded" with scenarios {
  with_tool(() => {
    printed = run_command("-c 64 -s 0s -d 0", input: "a 64 {end_of_time - 1}us 1 1us").stdout
    expect core_times(printed, 0, 0) == [0, 0, 0, 64 * end_of_time, 64 * end_of_time]
  })
}

test "a column adds up even where the nearest times wouldn't" with scenarios {
  with_tool(() => {
    // 0.4 useful and 0.4 idle would both go down, and their total up.
    short = run_command("-c 1 -s 0s -d 0", input: "a 1 400ms 1 400ms").stdout
    expect short.contains("""
      useful        0   50.0%            0   50.0%
      spinning      0    0.0%            0    0.0%
      switching     0    0.0%            0    0.0%
      idle          1   50.0%            1   50.0%
      total         1  100.0%            1  100.0%
      """)

    // 0.55 useful and 0.75 idle would both go up, and their total down.
    over = run_command("-c 1 -s 0s -d 0", input: "a 1 750ms 1 550ms").stdout
    expect over.contains("""
      useful        1   42.3%            1   42.3%
      spinning      0    0.0%            0    0.0%
      switching     0    0.0%            0    0.0%
      idle          0   57.7%            0   57.7%
      total         1  100.0%            1  100.0%
      """)
  })
}

test "equal useful times print alike, though the columns are mended differently" with scenarios {
  expected = """
    6 jobs on 16 cores. A turn is 10ms, and a switch takes 100µs.
    Times are in seconds. Spinning and core time are added up over the cores.
    Under independent scheduling, a thread sleeps once it has spun for its job's limit.

                                    Needs    Gang  Independent      Gang  Independent      Spin  Independent
    Job           Threads  Arrives  alone  finish       finish  spinning     spinning     limit       sleeps
    playoff-odds       16     0.00   8.00   23.24        27.57      6.42         5.92  0.000100        58426
    pitching           10     0.00  12.00   31.30        35.06      6.05         8.63  0.000100        58821
    bullpen             6     0.00   6.00   14.16        19.08      0.00         1.19  0.000100        10404
    fielding            8     2.00  10.00   29.29        18.36      8.01         1.39  0.000100        13643
    baserunning         4     5.00  10.00   31.29        30.42      0.00         2.11  0.000100        19601
    scouting            1     5.00  12.00   26.20        26.02      0.00         0.00  0.000100            0

    Core time    Gang          Independent
    useful     395.53   79.0%       395.53   70.5%
    spinning    20.47    4.1%        19.23    3.4%
    switching    4.08    0.8%        17.78    3.2%
    idle        80.77   16.1%       128.45   22.9%
    total      500.85  100.0%       560.99  100.0%

                       Gang  Independent
    Last finish       31.30        35.06
    Mean turnaround   23.92        24.08
    Jobs done sooner      3            3

    """
  expect_report("--spin 100us -d 2", season, expected)
}

test "useful time stays the nearest, and a tie among the others goes to the higher rows"
    with scenarios {
  expected = """
    1 job on 2 cores. A turn is 500ms, and a switch takes 200ms.
    Times are in seconds. Spinning and core time are added up over the cores.

                           Needs    Gang  Independent      Gang  Independent
    Job  Threads  Arrives  alone  finish       finish  spinning     spinning
    a          2        0      1       1            1         0            0

    Core time  Gang          Independent
    useful        1   53.8%            1   53.8%
    spinning      1   15.4%            1   15.4%
    switching     1   15.4%            1   15.4%
    idle          0   15.4%            0   15.4%
    total         3  100.0%            3  100.0%

                      Gang  Independent
    Last finish          1            1
    Mean turnaround      1            1
    Jobs done sooner     0            0

    """
  options = "--cores 2 --quantum 500ms --switch 200ms -d 0"
  expect_report(options, "a 2 200ms 1 500ms..900ms\n", expected)
}

test "fewer decimals change only the times, and each column still adds up" (seed: u32)
    with scenarios {
  var rng = random.new(seed)
  world = if rng.below(2) == 0 {
    with_spin_limits(random_world(edit rng), edit rng)
  } else {
    full_size_world(edit rng)
  }

  with_tool(() => {
    exact = report_on(world, "--matrix")
    expect report_on(world, "--matrix --decimals 6") == exact

    decimals = rng.below(6)
    rounded = report_on(world, "--matrix --decimals {decimals}")
    rounded_lines = rounded.lines()
    expect rounded_lines.size == exact.lines().size
    for at, line in exact.lines() { expect_line_rounded(line, rounded_lines[at], decimals) }
    for column in 0..2 { expect_column_rounded(exact, rounded, column, decimals) }
    expect core_times(rounded, 0, decimals)[0] == core_times(rounded, 1, decimals)[0]
  })
}
