// Runs that reach the end of the clock, after 1,000 years.
import random
import server/scenarios { CommandResult, run_command }
import ../machine { end_of_time }
import ../main { expect_report, out_of_time, report_on, run_on, with_tool }
import ../worlds { World, brimming_world, even_job, postponed, random_world, with_spin_limits }
import ./printed { times_of }

// A delay of whole quanta keeps the cores' timers in step, and so changes nothing else.
fn expect_refused_just_past_the_clock(world: World) {
  quantum = world.machine.quantum
  with_tool(() => {
    finishes = times_of(report_on(world), "Last finish")
    longest_delay = (end_of_time - max(finishes[0], finishes[1])) / quantum * quantum
    expect times_of(report_on(postponed(world, longest_delay)), "Last finish")
      == finishes.map(finish => finish + longest_delay)
    expect run_on(postponed(world, longest_delay + quantum)) == out_of_time()
  })
}

test "jobs may take all of the clock" with scenarios {
  input = "a 1 0s 1 500y\nb 1 0s 1 500y\n"
  expected = """
    2 jobs on 1 core. A turn is 876000h0m0s, and a switch takes 0s.
    Times are in seconds. Spinning and core time are added up over the cores.

                                 Needs         Gang  Independent      Gang  Independent
    Job  Threads  Arrives        alone       finish       finish  spinning     spinning
    a          1        0  15768000000  28382400000  28382400000         0            0
    b          1        0  15768000000  31536000000  31536000000         0            0

    Core time         Gang          Independent
    useful     31536000000  100.0%  31536000000  100.0%
    spinning             0    0.0%            0    0.0%
    switching            0    0.0%            0    0.0%
    idle                 0    0.0%            0    0.0%
    total      31536000000  100.0%  31536000000  100.0%

                             Gang  Independent
    Last finish       31536000000  31536000000
    Mean turnaround   29959200000  29959200000
    Jobs done sooner            0            0

    """
  expect_report("--cores 1 --quantum 100y --switch 0s -d 0", input, expected)
}

test "a run that's only refused at the clock's end has drawn its pictures by then" with scenarios {
  input = "a 2 0s 1 600y\nb 2 0s 1 600y\n"
  with_tool(() => {
    expect run_command("--cores 3 --quantum 100y --switch 0s --matrix -d 0", input: input)
      == CommandResult { ..out_of_time(), stdout: "At 0\n  row 1  ##.  a\n  row 2  #.#  b\n\n" }
  })
}

test "a run is refused just if it would outlast the clock" (seed: u32) with scenarios {
  var rng = random.new(seed)
  expect_refused_just_past_the_clock(random_world(edit rng))
}

test "a run with sleepers is refused just if it would outlast the clock" (seed: u32)
    with scenarios {
  var rng = random.new(seed)
  world = random_world(edit rng)
  expect_refused_just_past_the_clock(with_spin_limits(world, edit rng))
}

test "jobs that plainly outlast the clock are refused at once, with no pictures" with scenarios {
  with_tool(() => {
    for input in ["a 16 0s 1 600y\nb 16 0s 1 600y\n", "a 16 999y 1 2y\n"] {
      for options in ["", "--matrix"] { expect run_command(options, input: input) == out_of_time() }

      expect run_command("", input: "{input}c 0 0s 1 1ms\n").stderr.contains("THREADS must be")
    }
  })
}

test "a run is refused before it begins just if a job, or all together, need more than the clock" (
  seed: u32,
) with scenarios {
  var rng = random.new(seed)
  world = brimming_world(edit rng)
  speck = even_job(1, 0, 1, 1)
  with_tool(() => {
    expect run_on(world, "--matrix").stdout.starts_with("At ")
    for too_much in [
      postponed(world, 1),
      World { ..world, jobs: world.jobs + [speck] },
      World { ..world, jobs: List.filled(6, world.jobs).flat_map(some_jobs => some_jobs) },
    ] {
      expect run_on(too_much, "--matrix") == out_of_time()
    }
  })
}
