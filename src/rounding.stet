// Rounds times for printing. A rounded time is still in microseconds.
import ./ledger { CoreTime }

// How many decimals of a second are printed.
pub type Decimals = Int where 0 <= it <= 6

// With this many, a time is printed to the microsecond.
pub const all_decimals = 6

// The microseconds in one unit of the last place.
pub table unit(decimals: Decimals) -> Int {
  0 => 1_000_000
  1 => 100_000
  2 => 10_000
  3 => 1000
  4 => 100
  5 => 10
  6 => 1
}

// A half goes up.
pub fn nearest(micros: CoreTime, decimals: Decimals) -> CoreTime {
  step = unit(decimals)
  (micros + step / 2) / step * step
}

test nearest {
  23_250_000, 1 => 23_300_000
  23_249_999, 1 => 23_200_000
  9_960_000, 1  => 10_000_000
  2_500_000, 0  => 3_000_000
  499_999, 0    => 0
  15, 5         => 20
  15, 6         => 15
}
