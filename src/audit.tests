// Checks a scheduler's stints against the rules, without asking how it chose them. It steps by
// barriers and not by microseconds, so it can follow runs that are far too long for the models.
import random
import ./jobs { Job }
import ./ledger { Ledger, Outcome, Stint }
import ./machine { Machine }
import ./model { World, work }

const year = 365 * 24 * 3600 * 1_000_000

// Jobs with thousands of barriers, over hundreds of turns. A turn lasts from milliseconds to hours,
// and the first job may not arrive for centuries. Even if every barrier took two whole rotations,
// the run would last under 120 years, so it ends before the clock does.
pub fn full_size_world(edit rng: random.Rng) -> World {
  cores = rng.between(1, 64)
  unit = [1, 1, 1000, 1_000_000][rng.below(4)]
  quantum = rng.between(5000 * unit, 50_000 * unit)
  opening = [0, 800 * year][rng.below(2)]
  var jobs = List<Job>()
  for _ in 0..rng.between(2, 12) {
    slowest = rng.between(100 * unit, 2000 * unit)
    jobs.push(Job {
      name: "job",
      threads: rng.between(1, cores),
      arrival: opening + rng.below(50 * quantum),
      barriers: rng.between(500, 3000),
      fastest: if rng.below(3) == 0 { slowest } else { rng.between(1, slowest) },
      slowest,
    })
  }

  World { machine: Machine { cores, quantum, switch: rng.below(quantum / 10) }, jobs }
}

// Returns what the ledger makes of the stints, having checked each of its numbers too.
pub fn audited(world: World, stints: [Stint]) -> ignorable Outcome {
  var ledger = Ledger.new(world.machine.cores, world.jobs.size)
  for stint in stints { ledger.book(stint) }
  outcome = ledger.close(world.jobs)

  by_core = List.filled_by(world.machine.cores, core => {
    stints.filter(stint => (stint.cores >> core) % 2 == 1)
  })

  var last_finish = 0
  for at, job in world.jobs {
    threads = by_core
      .map(served => served.filter(stint => stint.job == at))
      .filter(own => not own.is_empty())
    expect threads.size == job.threads

    finish = last_barrier(job, threads)
    expect threads.all(own => own.all(stint => job.arrival <= stint.from and stint.until <= finish))
    last_finish = max(last_finish, finish)

    useful = job.barriers * List.filled_by(job.threads, thread => work(job, thread)).sum()
    running = threads.sum(own => own.sum(stint => stint.until - stint.starts))
    booked = outcome.jobs[at]
    expect (booked.finish, booked.useful, booked.spinning) == (finish, useful, running - useful)
  }

  expect outcome.elapsed == last_finish
  expect outcome.switching == by_core.sum(served => served.sum(stint => stint.starts - stint.from))
  expect outcome.idle == by_core.sum(served => idle_time(served, last_finish))
  outcome
}

// Adds up the gaps between one core's stints, which mustn't overlap.
fn idle_time(served: [Stint], end: Int) -> Int {
  var idle = 0, free_from = 0
  for stint in served {
    expect free_from <= stint.from
    idle += stint.from - free_from
    free_from = stint.until
  }

  idle + end - free_from
}

// Returns when the job's last barrier opens, given each thread's stints. No thread starts on its
// next piece of work until they have all finished the last.
fn last_barrier(job: Job, threads: [List<Stint>]) -> Int {
  var opened = 0, to_come = threads.map(own => Deque.of(own))
  for _ in 0..job.barriers {
    var latest = 0
    for thread, edit own in to_come {
      latest = max(latest, done_at(edit own, opened, work(job, thread)))
    }

    opened = latest
  }

  opened
}

// Returns when a thread has done this much work since `from`, and drops the stints that it used up.
fn done_at(edit stints: Deque<Stint>, from: Int, amount: Int) -> Int {
  var left = amount
  loop {
    stint = stints.first() else panic("a thread didn't run for long enough to do its work")
    begins = max(from, stint.starts)
    if begins + left <= stint.until { return begins + left }
    left -= max(stint.until - begins, 0)
    stints.pop_front()
  }
}
