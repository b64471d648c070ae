// Rounds times and writes them out. Until it's written, a rounded time is still in microseconds.
import ./ledger { CoreTime, CoreTimes }

// With this many decimals, a time is printed to the microsecond.
pub const all_decimals = 6

// How many decimals of a second are printed.
pub type Decimals = Int where 0 <= it <= all_decimals

// The microseconds in one unit of the last place.
pub table unit(decimals: Decimals) -> Int {
  0 => 1_000_000
  1 => 100_000
  2 => 10_000
  3 => 1000
  4 => 100
  5 => 10
  6 => 1
}

// The decimals can show all of `rounded`, and it's less than one unit of the last from `exact`.
pub spec fn is_close(rounded: Int, exact: Int, decimals: Decimals) -> Bool {
  rounded % unit(decimals) == 0 and (rounded - exact).abs() < unit(decimals)
}

// It's also within half a unit, and a half goes up.
pub spec fn is_nearest(rounded: Int, exact: Int, decimals: Decimals) -> Bool {
  is_close(rounded, exact, decimals) and -unit(decimals) < 2 * (rounded - exact) <= unit(decimals)
}

spec fn half_up(exact: Int, decimals: Decimals) -> Int {
  rest = exact % unit(decimals)
  exact - rest + if 2 * rest >= unit(decimals) { unit(decimals) } else { 0 }
}

spec fn sum_of(times: CoreTimes) -> Int {
  times.useful + times.spinning + times.switching + times.idle
}

spec fn sum_of_nearest(exact: CoreTimes, decimals: Decimals) -> Int {
  half_up(exact.useful, decimals)
    + half_up(exact.spinning, decimals)
    + half_up(exact.switching, decimals)
    + half_up(exact.idle, decimals)
}

claim every decimals: Decimals { unit(decimals) * 10.pow(decimals) == 1_000_000 }

pub fn nearest(micros: CoreTime, decimals: Decimals) -> CoreTime {
  claim result == half_up(micros, decimals)
  claim is_nearest(result, micros, decimals)
  claim if decimals == all_decimals { result == micros }

  step = unit(decimals)
  (micros + step / 2) / step * step
}

// Writes the nearest time in seconds, with exactly this many decimals.
pub fn seconds(micros: CoreTime, decimals: Decimals) -> Text {
  rounded = nearest(micros, decimals)
  whole = rounded / 1_000_000
  fraction = rounded % 1_000_000 / unit(decimals)
  if decimals == 0 { "{whole}" } else { "{whole}.{fraction.zero_pad(decimals)}" }
}

// Rounds the four kinds of core time so that they add up to their rounded total. Useful time goes
// to the nearest. The others are rounded down, and then those that lost the most go up a unit,
// until none is missing. If the nearest times add up, that gives just those.
pub fn adding_up(exact: CoreTimes, decimals: Decimals) -> CoreTimes {
  claim is_nearest(sum_of(result), sum_of(exact), decimals) by { cases decimals }
  claim is_nearest(result.useful, exact.useful, decimals)
  claim is_close(result.spinning, exact.spinning, decimals)
    and is_close(result.switching, exact.switching, decimals)
    and is_close(result.idle, exact.idle, decimals)
  claim if decimals == all_decimals { result == exact }

  // A time only leaves its nearest if the nearest times don't add up.
  claim if sum_of_nearest(exact, decimals) == sum_of(result) {
    result.useful == half_up(exact.useful, decimals)
      and result.spinning == half_up(exact.spinning, decimals)
      and result.switching == half_up(exact.switching, decimals)
      and result.idle == half_up(exact.idle, decimals)
  }

  step = unit(decimals)

  // What each time would lose by being rounded down.
  lost = CoreTimes {
    useful: exact.useful % step,
    spinning: exact.spinning % step,
    switching: exact.switching % step,
    idle: exact.idle % step,
  }

  missing = (nearest(lost.total(), decimals) - nearest(lost.useful, decimals)) / step
  [spinning_up, switching_up, idle_up] =
    largest([lost.spinning, lost.switching, lost.idle], missing)
  CoreTimes {
    useful: nearest(exact.useful, decimals),
    spinning: exact.spinning - lost.spinning + if spinning_up { step } else { 0 },
    switching: exact.switching - lost.switching + if switching_up { step } else { 0 },
    idle: exact.idle - lost.idle + if idle_up { step } else { 0 },
  }
}

// Marks this many of the largest values. The earlier one wins a tie.
fn largest(values: [Int; 3], count: Int) -> [Bool; 3] {
  require 0 <= count <= 3
  claim Int(result[0]) + Int(result[1]) + Int(result[2]) == count
  claim every a in 0..3 {
    every b in 0..3 {
      if result[a] and not result[b] { values[a] >= values[b] }
    }
  }

  var marks = [false; 3]
  for at, value in values {
    ahead = values[..at].count(other => other >= value) + values[at..].count(other => other > value)
    marks[at] = ahead < count
  }

  marks
}

test nearest {
  23_250_000, 1 => 23_300_000
  23_249_999, 1 => 23_200_000
  9_960_000, 1  => 10_000_000
  2_500_000, 0  => 3_000_000
  499_999, 0    => 0
  15, 5         => 20
  15, 6         => 15
}

test seconds {
  0, 6             => "0.000000"
  1_050, 6         => "0.001050"
  3_600_000_001, 6 => "3600.000001"
  1_055, 5         => "0.00106"
  1_050, 4         => "0.0011"
  1_050, 3         => "0.001"
  1_050, 2         => "0.00"
  23_250_000, 1    => "23.3"
  9_960_000, 1     => "10.0"
  2_500_000, 0     => "3"
  499_999, 0       => "0"
}
