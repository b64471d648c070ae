// Follows a job whose threads sleep, for as long as it has its cores to itself.
//
// A round runs from one barrier's opening to the next. Nothing interrupts a thread here, so a round
// depends only on which threads begin it with a switch, having slept at the end of the last. The
// same rounds soon come again, and they're then skipped by a division.
import ./jobs { Job }
import ./ledger { Cycle, Entry, Stint }
import ./machine { Micros, end_of_time }
import ./masks { Core, Mask }
import ./team { not_due }

data Thread { core: Core, work: Micros }

// `woken` has the threads that begin it with a switch, and `sleepers` those that end it asleep.
data Round { woken: Mask, length: Int, sleepers: Mask }

pub type Solo {
  pub readonly job: Size,
  pub readonly cores: Mask,
  threads: List<Thread>,
  spin_limit: Micros,
  switch: Micros,
  pub readonly start: RoundStart,

  // When the job will finish if it's left alone, or `not_due` if that's past the end of the clock.
  pub readonly finish: Int = not_due,
}

// A point in a job's run, at which no thread has done any of its work for the next barrier.
pub data RoundStart { time: Micros, woken: Mask, barriers_left: Int }

pub fn Solo.new(number: Size, job: Job, cores: Mask, switch: Micros, start: RoundStart) -> Solo {
  spin_limit = job.spin_limit else panic("a job without a limit never sleeps")
  var threads = List<Thread>()
  masks.each_core(cores, core => threads.push(Thread { core, work: job.work(threads.size) }))
  var solo = Solo { job: number, cores, threads, spin_limit, switch, start }
  end = solo.walk(end_of_time, (_, _, _) => {})
  if end.barriers_left == 0 { solo.finish = end.time }
  solo
}

// Records each round that's over by this time, and returns the start of the next.
pub fn Solo.run_until(self, until: Micros, record: fn(Entry)) -> RoundStart {
  @walk(until, (from, rounds, laps) => {
    if laps == 1 {
      @each_stint(from, rounds, stint => record(:stint(stint)))
      return
    }

    var stints = List<Stint>()
    @each_stint(from, rounds, stint => stints.push(stint))
    record(:cycle(Cycle { from, period: rounds.sum(round => round.length), laps, stints }))
  })
}

// Passes those rounds to `visit`, a few at a time, with when they begin and how often they're run.
fn Solo.walk(self, until: Micros, visit: fn(Micros, [Round], Int)) -> RoundStart {
  var next = @start, seen = List<Round>()
  while next.barriers_left > 0 {
    if seen.find_where(round => round.woken == next.woken) is some(at) {
      lap = seen[at..]
      period = lap.sum(round => round.length)
      laps = min(next.barriers_left / lap.size, (until - next.time) / period)
      if laps > 0 { visit(next.time, lap, laps) }
      next.time += laps * period
      next.barriers_left -= laps * lap.size
      seen.clear()
      continue
    }

    round = @round(next.woken)
    if next.time + round.length > until { break }
    visit(next.time, [round], 1)
    seen.push(round)
    next.time += round.length
    next.woken = round.sleepers
    next.barriers_left -= 1
  }

  next
}

fn Solo.round(self, woken: Mask) -> Round {
  var length = 0, sleepers: Mask = 0
  for thread in @threads { length = max(length, @delay(thread, woken) + thread.work) }

  // Nobody sleeps at a barrier that opens just as the limit is reached.
  for thread in @threads {
    if @gives_up(thread, woken) < length { sleepers |= masks.only(thread.core) }
  }

  Round { woken, length, sleepers }
}

// Returns how far into a round the thread starts to run.
fn Solo.delay(self, thread: Thread, woken: Mask) -> Micros {
  if masks.has(woken, thread.core) { @switch } else { 0 }
}

// Returns how far into a round the thread will have spun for its limit, if the barrier stays shut.
fn Solo.gives_up(self, thread: Thread, woken: Mask) -> Int {
  @delay(thread, woken) + thread.work + @spin_limit
}

// Each thread has one stint in each round.
fn Solo.each_stint(self, start: Micros, rounds: [Round], visit: fn(Stint)) {
  var from = start
  for round in rounds {
    for thread in @threads {
      visit(Stint {
        job: @job,
        cores: masks.only(thread.core),
        from,
        starts: from + @delay(thread, round.woken),
        until: from + min(@gives_up(thread, round.woken), round.length),
        ends_in_sleep: masks.has(round.sleepers, thread.core),
      })
    }

    from += round.length
  }
}
