// Rounds times for printing. A rounded time is still in microseconds.
import ./ledger { CoreTime }

// How many decimals of a second are printed.
pub type Decimals = Int where 0 <= it <= 6

// With this many, a time is printed to the microsecond.
pub const all_decimals = 6

// The microseconds in one unit of the last place.
pub table unit(decimals: Decimals) -> Int {
  0 => 1_000_000
  1 => 100_000
  2 => 10_000
  3 => 1000
  4 => 100
  5 => 10
  6 => 1
}

// The decimals can show all of `rounded`, and it's less than one unit of the last from `exact`.
pub spec fn is_close(rounded: Int, exact: Int, decimals: Decimals) -> Bool {
  rounded % unit(decimals) == 0 and (rounded - exact).abs() < unit(decimals)
}

// It's also within half a unit, and a half goes up.
pub spec fn is_nearest(rounded: Int, exact: Int, decimals: Decimals) -> Bool {
  is_close(rounded, exact, decimals) and -unit(decimals) < 2 * (rounded - exact) <= unit(decimals)
}

spec fn half_up(exact: Int, decimals: Decimals) -> Int {
  rest = exact % unit(decimals)
  exact - rest + if 2 * rest >= unit(decimals) { unit(decimals) } else { 0 }
}

claim every decimals: Decimals { unit(decimals) * 10.pow(decimals) == 1_000_000 }

pub fn nearest(micros: CoreTime, decimals: Decimals) -> CoreTime {
  claim result == half_up(micros, decimals)
  claim is_nearest(result, micros, decimals)
  claim if decimals == 6 { result == micros }

  step = unit(decimals)
  (micros + step / 2) / step * step
}

// Rounds the four kinds of core time so that they add up to their rounded total. The first, which
// is useful time, goes to the nearest. The others are rounded down, and then those that lost the
// most go up a unit, until none is missing. If the nearest times add up, that gives just those.
pub fn adding_up(parts: [CoreTime; 4], decimals: Decimals) -> [CoreTime; 4] {
  claim is_nearest(result.sum(), parts.sum(), decimals) by { cases decimals }
  claim is_nearest(result[0], parts[0], decimals)
  claim every at in 0..4 { is_close(result[at], parts[at], decimals) }
  claim if decimals == 6 { result == parts }

  // A part only leaves its nearest time if the nearest times don't add up.
  claim if parts.sum(part => half_up(part, decimals)) == result.sum() {
    every at in 0..4 { result[at] == half_up(parts[at], decimals) }
  }

  step = unit(decimals)
  odd = parts[0] % step
  lost = [parts[1] % step, parts[2] % step, parts[3] % step]
  missing = (nearest(odd + lost.sum(), decimals) - nearest(odd, decimals)) / step
  goes_up = largest(lost, missing)
  [
    nearest(parts[0], decimals),
    parts[1] - lost[0] + if goes_up[0] { step } else { 0 },
    parts[2] - lost[1] + if goes_up[1] { step } else { 0 },
    parts[3] - lost[2] + if goes_up[2] { step } else { 0 },
  ]
}

// Marks this many of the largest values. The earlier one wins a tie.
fn largest(values: [Int; 3], count: Int) -> [Bool; 3] {
  require 0 <= count <= 3
  claim Int(result[0]) + Int(result[1]) + Int(result[2]) == count
  claim every a in 0..3 {
    every b in 0..3 {
      if result[a] and not result[b] { values[a] >= values[b] }
    }
  }

  var marks = [false; 3]
  for at, value in values {
    ahead = values[..at].count(other => other >= value) + values[at..].count(other => other > value)
    marks[at] = ahead < count
  }

  marks
}

test nearest {
  23_250_000, 1 => 23_300_000
  23_249_999, 1 => 23_200_000
  9_960_000, 1  => 10_000_000
  2_500_000, 0  => 3_000_000
  499_999, 0    => 0
  15, 5         => 20
  15, 6         => 15
}

test adding_up {
  // The nearest times add up.
  [14, 25, 30, 1], 5 => [10, 30, 30, 0]
  [14, 25, 30, 1], 6 => [14, 25, 30, 1]

  // They would be one unit short, or two.
  [13, 24, 30, 1], 5 => [10, 30, 30, 0]
  [4, 4, 3, 4], 5    => [0, 10, 0, 10]

  // They would be one unit over, or two.
  [17, 26, 0, 38], 5 => [20, 20, 0, 40]
  [5, 5, 5, 5], 5    => [10, 10, 0, 0]
}
