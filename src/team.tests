// Before each barrier, the thread on core 1 computes for 2, and the one on core 5 for 10.
fn pair(barriers: Int, spin_limit: Micros? = none) -> Team {
  job = Job { name: "pair", threads: 2, arrival: 0, barriers, fastest: 2, slowest: 10, spin_limit }
  Team.new(job, 0b100010, barriers)
}

test "a team that runs together goes at the pace of its slowest thread" {
  barriers = each(1, 2, 3, 1_000_000_000_000)
  var team = pair(barriers)
  team.start(1, 0, 1)
  expect team.finish_time() == not_due
  team.start(5, 0, 1)
  expect team.finish_time() == 1 + 10 * barriers
}

test "a thread gets no further than the next barrier without its partner" {
  var team = pair(3)
  team.start(5, 0, 0)
  team.start(1, 500, 500)
  expect team.finish_time() == 502 + 20
}

test "a stopped thread keeps its progress, however many barriers have gone by" {
  var team = pair(1_000_000_000_000)
  team.start(1, 0, 0)
  team.start(5, 0, 0)
  team.stop(5, 9_000_000_000_007)
  expect team.finish_time() == not_due
  team.start(5, 9_000_000_000_107, 9_000_000_000_108)
  expect team.finish_time() == 10_000_000_000_101
}

test "a thread that has reached the last barrier needn't be running for the job to finish" {
  var team = pair(1)
  team.start(1, 0, 0)
  team.stop(1, 2)
  team.start(5, 20, 21)
  expect team.finish_time() == 31
}

test "a barrier can open while a thread that has reached it is still being switched in" {
  var team = pair(3)
  team.start(5, 0, 0)
  team.stop(5, 10)
  team.start(1, 10, 10)
  team.start(5, 11, 15)
  expect team.finish_time() == 15 + 20
}

fn running_pair(barriers: Int, spin_limit: Micros) -> Team {
  var team = pair(barriers, spin_limit)
  team.start(1, 0, 0)
  team.start(5, 0, 0)
  team
}

test "a thread sleeps once it has spun for its limit, and wakes when the barrier opens" {
  limit = each(0, 3, 7)
  var team = running_pair(2, limit)
  expect team.earliest_event() == 2 + limit
  expect team.wake(2 + limit) == 0
  expect team.fall_asleep(2 + limit) == 0b10
  expect (team.running, team.asleep, team.earliest_event()) == (0b100000, 0b10, 10)
  expect team.wake(10) == 0b10

  // Its count starts afresh.
  team.start(1, 10, 10)
  expect team.earliest_event() == 12 + limit
}

test "spinning carries over from turn to turn, and a switch isn't part of it" {
  var team = pair(1, 5)
  team.start(1, 0, 0)
  team.stop(1, 4)
  team.start(1, 100, 101)
  expect team.fall_asleep(103) == 0
  expect team.earliest_event() == 104
  expect team.fall_asleep(104) == 0b10
}

test "nobody sleeps at a barrier that opens just as the limit is reached" {
  var team = running_pair(1_000_000_000_000, 8)
  expect team.earliest_event() == 10_000_000_000_000
  expect team.fall_asleep(10) == 0
}

test "a team sleeps even in step just if its fastest thread waits for longer than the limit" {
  expect pair(1, each(0, 7)).sleeps_even_in_step()
  expect not pair(1, 8).sleeps_even_in_step() and not pair(1).sleeps_even_in_step()
}

test "stopping a thread can send its partner to sleep" {
  var team = running_pair(1000, 8)
  team.stop(5, 505)
  expect team.earliest_event() == 510
  expect team.fall_asleep(510) == 0b10
}

test "a team that has been off every core isn't due to sleep in the past" {
  var team = pair(1, 5)
  team.start(1, 0, 0)
  team.stop(1, 4)
  team.start(1, 100, 101)
  expect team.earliest_event() == 104
}
