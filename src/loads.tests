import ./masks { first }

test "threads go to the least loaded of the cores that are offered" {
  var loads = Loads.new()
  expect loads.occupy(0b1111, 3) == 0b0111
  expect loads.occupy(0b1111, 2) == 0b1001
  expect loads.occupy(0b0011, 1) == 0b0010
  expect loads.crowded == 0b0011

  loads.vacate(0b0111)
  expect loads.crowded == 0
  expect loads.occupy(0b1111, 1) == 0b0100
}

test "a job can take the whole word" {
  var loads = Loads.new()
  expect loads.occupy(first(64), 63) == first(63)
  expect loads.occupy(first(64), 1) == only(63)
  expect loads.occupy(first(64), 64) == first(64)
}
