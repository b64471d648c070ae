// Runs that reach the end of the clock, after 1,000 years.
import random
import server/scenarios { run_command }
import ../machine { end_of_time }
import ../main { out_of_time, report_on, run_on, with_tool }
import ../worlds { World, brimming_world, even_job, postponed, random_world, with_spin_limits }
import ./printed { times_of }

// A delay of whole quanta keeps the cores' timers in step, and so changes nothing else.
fn expect_refused_just_past_the_clock(world: World) {
  quantum = world.machine.quantum
  with_tool(() => {
    finishes = times_of(report_on(world), "Last finish")
    longest_delay = (end_of_time - max(finishes[0], finishes[1])) / quantum * quantum
    expect times_of(report_on(postponed(world, longest_delay)), "Last finish")
      == finishes.map(finish => finish + longest_delay)
    expect run_on(postponed(world, longest_delay + quantum)) == out_of_time()
  })
}

test "a run is refused just if it would outlast the clock" (seed: u32) with scenarios {
  var rng = random.new(seed)
  expect_refused_just_past_the_clock(random_world(edit rng))
}

test "a run with sleepers is refused just if it would outlast the clock" (seed: u32)
    with scenarios {
  var rng = random.new(seed)
  world = random_world(edit rng)
  expect_refused_just_past_the_clock(with_spin_limits(world, edit rng))
}

test "jobs that plainly outlast the clock are refused at once, with no pictures" with scenarios {
  with_tool(() => {
    for input in ["a 16 0s 1 600y\nb 16 0s 1 600y\n", "a 16 999y 1 2y\n"] {
      for options in ["", "--matrix"] { expect run_command(options, input: input) == out_of_time() }

      expect run_command("", input: "{input}c 0 0s 1 1ms\n").stderr.contains("THREADS must be")
    }
  })
}

test "a run is refused before it begins just if a job, or all together, need more than the clock" (
  seed: u32,
) with scenarios {
  var rng = random.new(seed)
  world = brimming_world(edit rng)
  speck = even_job(1, 0, 1, 1)
  with_tool(() => {
    expect run_on(world, "--matrix").stdout.starts_with("At ")
    for too_much in [
      postponed(world, 1),
      World { ..world, jobs: world.jobs + [speck] },
      World { ..world, jobs: List.filled(6, world.jobs).flat_map(some_jobs => some_jobs) },
    ] {
      expect run_on(too_much, "--matrix") == out_of_time()
    }
  })
}
