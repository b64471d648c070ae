// Jobs 0 and 1 are on core 0, in that order, and job 1 is on core 1 too. A switch takes 2.
fn started() -> Queues {
  var queues = Queues.new(2)
  queues.join(0, 0b01)
  queues.join(1, 0b11)
  for core in 0..2 {
    queues.start(core, queues.next_waiting(core) else panic("both cores have a thread"), 10, 12)
  }

  queues
}

test "a core's threads take turns in the order that they joined" {
  var queues = started()
  expect (queues.job_on(0), queues.job_on(1)) == (0, 1)
  queues.send_back(0)
  expect List.filled_by(3, _ => queues.next_waiting(0)) == [1, 0, none]
}

test "a thread that leaves stops crowding its core, and only frees it if it was running" {
  var queues = started()
  expect (queues.busy, queues.crowded()) == (0b11, 0b01)
  queues.leave(0b11, running: 0b10)
  expect (queues.busy, queues.crowded()) == (0b01, 0)
}

test "a stint can end during its switch" {
  queues = started()
  expect queues.is_switching(0b10, 11) and not queues.is_switching(0b10, 12)
  expect queues.stint(1, 11) == Stint { job: 1, cores: 0b10, from: 10, starts: 11, until: 11 }
}
