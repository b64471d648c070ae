// The report's figures, and that they add up.
import random
import server/scenarios { run_command }
import ../main { gang_outcome_of, independent_outcome_of, report_on, with_tool }
import ../worlds { World, full_size_world, random_world, with_spin_limits }
import ./printed { kinds_of_time, times_of }

fn expect_times_add_up(world: World) {
  outcomes = [gang_outcome_of(world), independent_outcome_of(world)]
  with_tool(() => {
    printed = report_on(world)
    job_lines = List.filled_by(world.jobs.size, at => times_of(printed, "job{at}"))
    expect job_lines.map(line => (line[0], line[1]))
      == world.jobs.map(job => (Int(job.arrival), job.barriers * job.slowest))

    for column, outcome in outcomes {
      finishes = job_lines.map(line => line[2 + column])
      expect finishes == outcome.jobs.map(job => Int(job.finish))
      expect job_lines.map(line => line[4 + column]) == outcome.jobs.map(job => Int(job.spinning))

      kinds = kinds_of_time.map(use => times_of(printed, use)[column])
      times = outcome.times
      expect kinds == [times.useful, times.spinning, times.switching, times.idle]

      last_finish = times_of(printed, "Last finish")[column]
      expect finishes.max() == last_finish
      expect kinds.sum() == world.machine.cores * last_finish
      expect kinds.sum() == times_of(printed, "total")[column]
    }
  })
}

test "turnaround counts from arrival, and a tie is sooner for neither" with scenarios {
  with_tool(() => {
    printed = run_command("--switch 0s", input: "a 1 5s 1 1s\nb 1 0s 1 2s").stdout
    expect printed.contains("Last finish       6.000000     6.000000\n")
    expect printed.contains("Mean turnaround   1.500000     1.500000\n")
    expect printed.contains("Jobs done sooner         0            0\n")
  })
}

test "the printed times add up to the cores asked for, until the last job's finish" (seed: u32)
    with scenarios {
  var rng = random.new(seed)
  world = if rng.below(2) == 0 { random_world(edit rng) } else { full_size_world(edit rng) }
  expect_times_add_up(world)
}

test "the printed times add up when threads sleep" (seed: u32) with scenarios {
  var rng = random.new(seed)
  world = random_world(edit rng)
  expect_times_add_up(with_spin_limits(world, edit rng))
}
