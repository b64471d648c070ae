// Checks a scheduler's stints against the rules, without asking how it chose them. It steps by
// barriers and not by microseconds, so it can follow runs that are far too long for the models.
import ./jobs { Job }
import ./ledger { Ledger, Outcome, Stint }
import ./machine { Machine }
import ./model { work }
import ./worlds { World }

// Checks that each job runs from its arrival until its last barrier opens, and that no core serves
// two threads at once. Returns what the ledger makes of the stints, having checked each figure.
pub fn audit_accounts(world: World, stints: [Stint]) -> ignorable Outcome {
  var ledger = Ledger.new(world.machine.cores, world.jobs.size)
  for stint in stints { ledger.book(stint) }
  outcome = ledger.close(world.jobs)

  by_core = split_by_core(world.machine, stints)
  var last_finish = 0
  for at, job in world.jobs {
    threads = threads_of(at, by_core)
    expect threads.size == job.threads

    finish = openings(job, threads)[job.barriers - 1]
    expect threads.all(own => own.all(stint => job.arrival <= stint.from and stint.until <= finish))
    last_finish = max(last_finish, finish)

    useful = job.barriers * List.filled_by(job.threads, thread => work(job, thread)).sum()
    running = threads.sum(own => own.sum(stint => stint.until - stint.starts))
    booked = outcome.jobs[at]
    expect (booked.finish, booked.useful, booked.spinning) == (finish, useful, running - useful)
    expect booked.sleeps == threads.sum(own => own.count(stint => stint.ends_in_sleep))
  }

  expect outcome.elapsed == last_finish
  expect outcome.times.switching
    == by_core.sum(served => served.sum(stint => stint.starts - stint.from))
  expect outcome.times.idle == by_core.sum(served => idle_time(served, last_finish))
  outcome
}

fn split_by_core(machine: Machine, stints: [Stint]) -> List<List<Stint>> {
  List.filled_by(machine.cores, core => stints.filter(stint => (stint.cores >> core) % 2 == 1))
}

// Returns the stints of each of a job's threads.
fn threads_of(job: Int, by_core: [List<Stint>]) -> List<List<Stint>> {
  by_core.map(served => served.filter(stint => stint.job == job)).filter(own => not own.is_empty())
}

// A stretch of time, which doesn't include `until`.
data Span { from: Int, until: Int }

// Checks the rules of independent scheduling for spinning, sleeping and waking. Its stints have one
// core each.
pub fn audit_sleeps(world: World, stints: [Stint]) {
  by_core = split_by_core(world.machine, stints)
  busy = by_core.map(served => busy_spans(served))
  for at, job in world.jobs {
    threads = threads_of(at, by_core)
    barriers = openings(job, threads)
    for thread, own in threads {
      // No core is idle while one of its threads is awake and unfinished.
      core = own[0].cores.trailing_zeros()
      for awake in awake_spans(job, thread, own, barriers) {
        span = busy[core][busy[core].partition_point(each => each.from <= awake.from) - 1]
        expect awake.until <= span.until
      }
    }
  }
}

// Joins up one core's stints where there's no gap between them.
fn busy_spans(served: [Stint]) -> List<Span> {
  var spans = List<Span>()
  for stint in served {
    if edit spans.last() is some(span) and span.until == stint.from {
      span.until = stint.until
    } else {
      spans.push(Span { from: stint.from, until: stint.until })
    }
  }

  spans
}

// Returns when a thread should have been awake, having checked how it waited at each barrier.
fn awake_spans(job: Job, thread: Int, own: [Stint], barriers: [Int]) -> List<Span> {
  limit = job.spin_limit else Int.max_value()
  var spans = List<Span>(), to_come = Deque.of(own), opened = 0, wakes: Int = job.arrival
  for opens in barriers {
    reached = done_at(edit to_come, opened, work(job, thread))
    var spun = 0
    for stint in to_come {
      if stint.from >= opens { break }
      expect wakes <= stint.from  // A sleeper uses no core.
      spun += max(min(stint.until, opens) - max(stint.starts, reached), 0)
      expect spun <= limit
      if spun == limit and stint.until < opens {
        expect stint.ends_in_sleep
        spans.push(Span { from: wakes, until: stint.until })
        wakes = opens
      }
    }

    opened = opens
  }

  // So it never slept at any other time, such as before its limit or at an open barrier.
  expect spans.size == own.count(stint => stint.ends_in_sleep)
  if wakes < opened { spans.push(Span { from: wakes, until: opened }) }
  spans
}

// Adds up the gaps between one core's stints, which mustn't overlap.
fn idle_time(served: [Stint], end: Int) -> Int {
  var idle = 0, free_from = 0
  for stint in served {
    expect free_from <= stint.from
    idle += stint.from - free_from
    free_from = stint.until
  }

  idle + end - free_from
}

// Returns when each of the job's barriers opens, given each thread's stints. No thread starts on
// its next piece of work until they have all finished the last.
fn openings(job: Job, threads: [List<Stint>]) -> List<Int> {
  var times = List<Int>(), to_come = threads.map(own => Deque.of(own))
  for _ in 0..job.barriers {
    opened = times.last() else 0
    var latest = 0
    for thread, edit own in to_come {
      latest = max(latest, done_at(edit own, opened, work(job, thread)))
    }

    times.push(latest)
  }

  times
}

// Returns when a thread has done this much work since `from`, and drops the stints that it used up.
fn done_at(edit stints: Deque<Stint>, from: Int, amount: Int) -> Int {
  var left = amount
  loop {
    stint = stints.first() else panic("a thread didn't run for long enough to do its work")
    begins = max(from, stint.starts)
    if begins + left <= stint.until { return begins + left }
    left -= max(stint.until - begins, 0)
    stints.pop_front()
  }
}
