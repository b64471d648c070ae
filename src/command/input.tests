// How the jobs' lines are read.
import random
import server/scenarios { run_command }
import ../jobs { Problem }
import ../main { expect_report, refusal, with_tool }

test "a comment that ends in a carriage return doesn't hide the next job" with scenarios {
  with_tool(() => {
    printed = run_command("", input: "a 1 0s 1 1ms # nightly\rb 1 0s 1 1ms\r").stdout
    expect printed.starts_with("2 jobs ")
  })
}

test "a range with three dots is refused on its own line, however the lines end" with scenarios {
  input = "a 2 0s 1 1ms # nightly\r\r\nb 2 0s 1 .5ms..1ms\rc 2 0s 1 100us...2ms\n"
  with_tool(() => {
    expect run_command("", input: input) == refusal(1, "line 4: {Problem.bad_work.message}")
  })
}

test "comments, blank lines and line endings change neither the jobs nor a line's number" (
  seed: u32,
) with scenarios {
  var rng = random.new(seed), plain = "", dressed = "", line_count = 0
  for at in 0..rng.between(1, 6) {
    job = "job{at} {rng.between(1, 16)} 0s 1 1ms"
    plain.add("{job}\n")
    lines = [
      job + ["", " ", "#", " # nightly"][rng.below(4)],
      [" ", "# a 1 0s 1 1ms"][rng.below(2)],
    ]
    for line in lines[..rng.between(1, 2)] {
      dressed.add(line + ["\n", "\r\n", "\r"][rng.below(3)])
      line_count += 1
    }
  }

  with_tool(() => {
    expected = run_command("", input: plain)
    expect expected.exit_code == 0 and run_command("", input: dressed) == expected
    expect run_command("", input: dressed + "last 0 0s 1 1ms")
      == refusal(1, "line {line_count + 1}: THREADS must be a whole number, 1 or more")
  })
}

test "a name can't send control codes to the terminal" with scenarios {
  with_tool(() => {
    result = run_command("--matrix", input: "a\u{1b}[2J 1 0s 1 1ms")
    expect result.exit_code == 0 and not result.stdout.has(0x1b)
  })
}

test "whole microseconds may be in any unit, and an arrival is rounded down" with scenarios {
  input = "a 2 1900ns 1000 2000ns..0.005ms spin=3000ns\n"
  expected = """
    1 job on 2 cores. A turn is 10ms, and a switch takes 100µs.
    Times are in seconds. Spinning and core time are added up over the cores.
    Under independent scheduling, a thread sleeps once it has spun for its job's limit.

                               Needs      Gang  Independent      Gang  Independent      Spin  Independent
    Job  Threads   Arrives     alone    finish       finish  spinning     spinning     limit       sleeps
    a          2  0.000001  0.005000  0.005101     0.005101  0.003000     0.003000  0.000003            0

    Core time      Gang          Independent
    useful     0.007000   68.6%     0.007000   68.6%
    spinning   0.003000   29.4%     0.003000   29.4%
    switching  0.000200    2.0%     0.000200    2.0%
    idle       0.000002    0.0%     0.000002    0.0%
    total      0.010202  100.0%     0.010202  100.0%

                          Gang  Independent
    Last finish       0.005101     0.005101
    Mean turnaround   0.005100     0.005100
    Jobs done sooner         0            0

    """
  expect_report("--cores 2", input, expected)
}

test "a fraction of a microsecond is refused in WORK and in spin=" with scenarios {
  with_tool(() => {
    for work in ["1900ns", "1100ns..1900ns", "1100ns..2us", "1us..1900ns", "1.0000000001us"] {
      expect run_command("", input: "a 8 0s 1000000000 {work}\n")
        == refusal(1, "line 1: WORK must be in whole microseconds")
    }

    expect run_command("", input: "a 2 0s 1 1ms spin=2us\nb 2 0s 1 1ms spin=1500ns\n")
      == refusal(1, "line 2: spin= must be in whole microseconds")
  })
}
