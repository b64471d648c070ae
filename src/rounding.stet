// Rounds times for printing. A rounded time is still in microseconds.
import arrays
import ./ledger { CoreTime }

// How many decimals of a second are printed.
pub type Decimals = Int where 0 <= it <= 6

// With this many, a time is printed to the microsecond.
pub const all_decimals = 6

// The microseconds in one unit of the last place.
pub table unit(decimals: Decimals) -> Int {
  0 => 1_000_000
  1 => 100_000
  2 => 10_000
  3 => 1000
  4 => 100
  5 => 10
  6 => 1
}

// A half goes up.
pub fn nearest(micros: CoreTime, decimals: Decimals) -> CoreTime {
  step = unit(decimals)
  (micros + step / 2) / step * step
}

// Rounds the four kinds of core time so that they add up to their rounded total. All are rounded
// down, and then those that lost the most go up a unit, until none is missing. If the nearest times
// add up, that gives just those.
pub fn adding_up(parts: [CoreTime; 4], decimals: Decimals) -> [CoreTime; 4] {
  step = unit(decimals)
  lost = arrays.map(parts, part => part % step)
  missing = nearest(lost.sum(), decimals) / step
  var rounded = parts
  for at in 0..4 {
    rounded[at] -= lost[at]
    if rank(lost, at) < missing { rounded[at] += step }
  }

  rounded
}

// How many parts go up before this one does. The earlier part wins a tie.
fn rank(lost: [Int; 4], at: Int) -> Int {
  lost[..at].count(other => other >= lost[at]) + lost[at..].count(other => other > lost[at])
}

test nearest {
  23_250_000, 1 => 23_300_000
  23_249_999, 1 => 23_200_000
  9_960_000, 1  => 10_000_000
  2_500_000, 0  => 3_000_000
  499_999, 0    => 0
  15, 5         => 20
  15, 6         => 15
}

test adding_up {
  // The nearest times add up.
  [14, 25, 30, 1], 5 => [10, 30, 30, 0]
  [14, 25, 30, 1], 6 => [14, 25, 30, 1]

  // They would be one unit short, or two.
  [13, 24, 30, 1], 5 => [10, 30, 30, 0]
  [4, 4, 3, 4], 5    => [10, 10, 0, 0]

  // They would be one unit over, or two.
  [17, 26, 0, 38], 5 => [20, 20, 0, 40]
  [5, 5, 5, 5], 5    => [10, 10, 0, 0]
}
