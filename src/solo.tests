import ./ledger { Ledger }

// Before each barrier, the thread on core 1 computes for `fastest`, and the one on core 2 for 10.
fn pair(barriers: Int, fastest: Micros, spin_limit: Micros) -> Job {
  Job { name: "pair", threads: 2, arrival: 0, barriers, fastest, slowest: 10, spin_limit }
}

// Both threads begin with a switch, at time 0.
fn solo_of(job: Job, switch: Micros) -> Solo {
  Solo.new(0, job, 0b110, switch, RoundStart { time: 0, woken: 0b110, barriers_left: job.barriers })
}

// Returns the job's finish, spinning, switching and sleeps, by the ledger.
fn figures(job: Job, switch: Micros) -> (Int, Int, Int, Int) {
  solo = solo_of(job, switch)
  var ledger = Ledger.new(3, 1)
  expect solo.run_until(end_of_time, entry => ledger.enter(entry)).barriers_left == 0
  outcome = ledger.close([job])
  expect outcome.elapsed == solo.finish
  (outcome.elapsed, outcome.times.spinning, outcome.times.switching, outcome.jobs[0].sleeps)
}

test "a fast thread sleeps at every barrier, and pays for a switch after all but the last" {
  n = each(1, 2, 3, 4, 5, 1_000_000_000_000)
  expect figures(pair(n, 2, 3), 1) == (1 + 10 * n, 3 * n, n + 1, n)
}

test "a long switch has the threads sleep by turns" {
  // After the first round of 30, the fast thread's switch makes one of 22, and the slow one's
  // of 30.
  laps = each(0, 1, 2, 3, 1_000_000_000_000)
  expect figures(pair(1 + 2 * laps, 2, 3), 20)
    == (30 + 52 * laps, 3 + 6 * laps, 40 + 40 * laps, 1 + 2 * laps)
}

test "nobody sleeps at a barrier that opens just as the limit is reached" {
  expect figures(pair(1000, 2, 8), 1) == (10_001, 8000, 2, 0)
}

test "a solo stops at the last barrier that has opened by then" {
  solo = solo_of(pair(1000, 2, 3), 20)
  expect solo.run_until(29, _ => {}) == solo.start
  expect solo.run_until(each(5230, 5251), _ => {})
    == RoundStart { time: 5230, woken: 0b010, barriers_left: 799 }
  expect solo.run_until(5252, _ => {})
    == RoundStart { time: 5252, woken: 0b100, barriers_left: 798 }
}

test "a finish can be at the end of the clock, and no later" {
  longest = pair(end_of_time / 10, 2, 3)
  expect solo_of(longest, 0).finish == end_of_time
  expect solo_of(longest, each(1, 1_000_000, end_of_time)).finish == not_due
}
