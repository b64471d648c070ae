import sim
import tasks

// Its threads compute for 4 and 8 microseconds in all.
fn pair() -> Job {
  Job { name: "pair", threads: 2, arrival: 0, barriers: 2, fastest: 2, slowest: 4 }
}

test "all of the machine's time is useful, spinning, switching or idle" {
  var ledger = Ledger.new(3, 1)
  ledger.book(Stint { job: 0, cores: 0b101, from: 5, starts: 6, until: 10 })
  ledger.book(Stint { job: 0, cores: 0b100, from: 12, starts: 14, until: 20 })
  ledger.book(Stint { job: 0, cores: 0b001, from: 10, starts: 10, until: 13 })

  outcome = ledger.close([pair()])
  expect outcome.elapsed == 20
  expect outcome.jobs == [JobOutcome { finish: 20, useful: 12, spinning: 5, sleeps: 0 }]
  expect outcome.times == CoreTimes { useful: 12, spinning: 5, switching: 4, idle: 39 }
}

test "the run lasts until the latest finish, whichever job and core have it" {
  var ledger = Ledger.new(64, 2)
  ledger.book(Stint { job: 1, cores: 0b11 << 62, from: 0, starts: 1, until: 30 })
  ledger.book(Stint { job: 0, cores: 0b11, from: 0, starts: 1, until: 9 })

  outcome = ledger.close([pair(), pair()])
  expect (outcome.cores, outcome.elapsed, outcome.times.idle) == (64, 30, 60 * 30 + 2 * 21)
}

test "each thread that falls asleep is counted for its own job" {
  var ledger = Ledger.new(4, 2)
  ledger.book(Stint { job: 0, cores: 0b0011, from: 0, starts: 1, until: 9 })
  ledger.book(Stint { job: 1, cores: 0b1100, from: 0, starts: 1, until: 9, ends_in_sleep: true })
  ledger.book(Stint { job: 1, cores: 0b0100, from: 10, starts: 11, until: 13, ends_in_sleep: true })
  expect ledger.close([pair(), pair()]).jobs.map(job => job.sleeps) == [0, 3]
}

// One of the job's threads sleeps twice in each lap of 20, and the other two never do.
fn uneven_cycle(laps: Int) -> Cycle {
  stints = [
    Stint { job: 0, cores: 0b001, from: 5, starts: 6, until: 10, ends_in_sleep: true },
    Stint { job: 0, cores: 0b110, from: 5, starts: 5, until: 25 },
    Stint { job: 0, cores: 0b001, from: 14, starts: 16, until: 19, ends_in_sleep: true },
  ]
  Cycle { from: 5, period: 20, laps, stints: copy stints[..] }
}

test "a cycle counts the same as its laps would, one at a time" {
  cycle = uneven_cycle(each(2, 3, 1000))
  var at_once = Ledger.new(4, 1), by_lap = Ledger.new(4, 1)
  at_once.book_cycle(cycle)
  for lap in 0..cycle.laps {
    for stint in cycle.stints { by_lap.book(stint.delayed(20 * lap)) }
  }

  expect at_once == by_lap
}

test "a cycle can't begin or end on a core that's taken" {
  from = each(0, 1990)
  sim.allow_panics(1)
  expect tasks.isolated(() => {
    var ledger = Ledger.new(4, 2)
    other = Stint { job: 1, cores: 0b001, from, starts: from, until: from + 6 }
    if from == 0 { ledger.book(other) }
    ledger.book_cycle(uneven_cycle(100))
    if from > 0 { ledger.book(other) }
  }) fails tasks.StopReport { .. }
}

test "a core can't be booked twice" {
  sim.allow_panics(1)
  expect tasks.isolated(() => {
    var ledger = Ledger.new(2, 2)
    ledger.book(Stint { job: 0, cores: 0b11, from: 0, starts: 0, until: 10 })
    ledger.book(Stint { job: 1, cores: 0b10, from: 9, starts: 10, until: 20 })
  }) fails tasks.StopReport { .. }
}

test "the books can't be closed with work left undone" {
  sim.allow_panics(1)
  expect tasks.isolated(() => {
    var ledger = Ledger.new(2, 1)
    ledger.book(Stint { job: 0, cores: 0b11, from: 0, starts: 1, until: 6 })
    _ = ledger.close([pair()])
  }) fails tasks.StopReport { .. }
}
