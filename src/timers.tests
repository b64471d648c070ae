fn next_ticks(edit timers: Timers, cores: Mask, count: Int) -> List<(Int, Int)> {
  var ticks = List<(Int, Int)>()
  for _ in 0..count {
    tick = timers.next(cores)
    timers.pass(tick)
    ticks.push((tick.core, tick.time))
  }

  ticks
}

test "the ticks are spread across the quantum, and come only from the cores that are asked for" {
  var timers = Timers.new(Machine { cores: 4, quantum: 10, switch: 0 })
  expect next_ticks(edit timers, 0b1111, 5) == [(0, 0), (1, 2), (2, 5), (3, 7), (0, 10)]
  expect next_ticks(edit timers, 0b0101, 3) == [(2, 15), (0, 20), (2, 25)]
}

test "skipping ahead keeps a tick that's due just then" {
  var timers = Timers.new(Machine { cores: 4, quantum: 10, switch: 0 })
  for (time, core, due) in [(100, 0, 100), (105, 2, 105), (106, 3, 107), (108, 0, 110)] {
    timers.skip_to(time)
    expect timers.next(0b1111) == Tick { core, time: due }
  }
}

test "cores tick together if there are more of them than microseconds in a quantum" {
  var timers = Timers.new(Machine { cores: 64, quantum: 2, switch: 0 })
  timers.skip_to(1)
  expect next_ticks(edit timers, masks.only(0) | (3 << 62), 4)
    == [(62, 1), (63, 1), (0, 2), (62, 3)]
}
