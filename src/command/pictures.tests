// The pictures that --matrix draws.
import random
import server/scenarios { CommandResult, run_command }
import ../main { expect_report, gang_outcome_of, report_on, with_tool }
import ../worlds { random_world }
import ./printed { times_of }

data Drawn { time: Int, words: List<Text> }

fn pictures_in(printed: Str) -> List<Drawn> {
  var pictures = List<Drawn>()
  for block in printed.split_text("\n\n") {
    if not block.starts_with("At ") { break }
    pictures.push(Drawn {
      time: times_of(block, "At")[0],
      words: block.words().map(word => "{word}"),
    })
  }

  pictures
}

test "--matrix draws each change before the report, with fills and merges" with scenarios {
  input = "a 2 0s 1 10ms\nb 2 0s 1 50ms\nc 2 0s 1 50ms\nd 2 0s 1 20ms\n"
  pictures = """
    At 0.000000
      row 1  ##..  a
             ..##  b
      row 2  ##..  c
             ..##  d

    At 0.010000
      row 1  ##..  c
             ..##  d
      row 2  ..##  b
             ++..  c

    At 0.040000
      row 1  ..##  b
             ##..  c

    At 0.060000
      row 1  ..##  b

    At 0.070000
      no jobs


    """
  with_tool(() => {
    plain = run_command("-c 4 -s 0s", input: input).stdout
    expect run_command("-c 4 -s 0s --matrix", input: input)
      == CommandResult { stdout: pictures + plain }
  })
}

test "a job fills a hole and its row then merges, on a machine that pays for switches"
    with scenarios {
  input = """
    odds 2 0s 5 1ms
    pitching 2 0s 20 1ms..2ms
    fielding 2 0s 30 1ms
    bullpen 2 0s 4 3ms
    """
  expected = """
    At 0.000000
      row 1  ##..  odds
             ..##  pitching
      row 2  ##..  fielding
             ..##  bullpen

    At 0.010000
      row 1  ##..  fielding
             ..##  bullpen
      row 2  ..##  pitching
             ++..  fielding

    At 0.040000
      row 1  ..##  pitching
             ##..  fielding

    At 0.050000
      row 1  ..##  pitching

    At 0.060300
      no jobs

    4 jobs on 4 cores. A turn is 10ms, and a switch takes 100µs.
    Times are in seconds. Spinning and core time are added up over the cores.

                                    Needs      Gang  Independent      Gang  Independent
    Job       Threads   Arrives     alone    finish       finish  spinning     spinning
    odds            2  0.000000  0.005000  0.005100     0.022100  0.000000     0.013800
    pitching        2  0.000000  0.040000  0.060300     0.055700  0.020000     0.022100
    fielding        2  0.000000  0.030000  0.040100     0.049800  0.000000     0.015000
    bullpen         2  0.000000  0.012000  0.032200     0.030600  0.000000     0.004300

    Core time      Gang          Independent
    useful     0.154000   63.8%     0.154000   69.1%
    spinning   0.020000    8.3%     0.055200   24.8%
    switching  0.001400    0.6%     0.001800    0.8%
    idle       0.065800   27.3%     0.011800    5.3%
    total      0.241200  100.0%     0.222800  100.0%

                          Gang  Independent
    Last finish       0.060300     0.055700
    Mean turnaround   0.034425     0.039550
    Jobs done sooner         2            2

    """
  expect_report("--cores 4 --matrix", input, expected)
}

test "--matrix shows the machine falling idle" with scenarios {
  with_tool(() => {
    printed = run_command("-c 2 -s 0s --matrix", input: "a 2 0s 1 1s\nb 2 1h 1 1s").stdout
    expect printed.contains("  row 1  ##  a\n\nAt 1.000000\n  no jobs\n\nAt 3600.000000\n")
  })
}

test "the pictures show each job's arrival and its finish, less than a turn late" (seed: u32)
    with scenarios {
  var rng = random.new(seed)
  world = random_world(edit rng)
  outcome = gang_outcome_of(world)
  with_tool(() => {
    pictures = pictures_in(report_on(world, "--matrix"))
    for at, job in world.jobs {
      is_drawn = pictures.map(each => each.words.has("job{at}"))
      comes = is_drawn.find(true) else panic("the job is never drawn")
      goes = comes + is_drawn.count(each => each)
      expect goes < pictures.size and not is_drawn[comes..goes].has(false)
      expect 0 <= pictures[comes].time - job.arrival < world.machine.quantum
      expect 0 <= pictures[goes].time - outcome.jobs[at].finish < world.machine.quantum
    }
  })
}
