import ./machine

fn times(useful: CoreTime, spinning: CoreTime, switching: CoreTime, idle: CoreTime) -> CoreTimes {
  CoreTimes { useful, spinning, switching, idle }
}

test adding_up {
  // The nearest times add up.
  times(14, 25, 30, 1), 5 => times(10, 30, 30, 0)
  times(14, 25, 30, 1), 6 => times(14, 25, 30, 1)

  // They would be one unit short, or two.
  times(13, 24, 30, 1), 5 => times(10, 30, 30, 0)
  times(4, 4, 3, 4), 5    => times(0, 10, 0, 10)

  // They would be one unit over, or two.
  times(17, 26, 0, 38), 5 => times(20, 20, 0, 40)
  times(5, 5, 5, 5), 5    => times(10, 10, 0, 0)
}

// Starts from the nearest times, and moves one at a time until they add up, as NOTES.md says. The
// rows are in the report's order. The first is useful time, which is never moved.
fn mended(exact: CoreTimes, step: Int) -> CoreTimes {
  parts = [exact.useful, exact.spinning, exact.switching, exact.idle]
  var rounded = copy parts
  for edit part in rounded { part = rounded_to(part, step) }
  total = rounded_to(parts.sum(), step)
  while rounded.sum() != total {
    errors = [1, 2, 3].map(at => (rounded[at] - parts[at], at))
    if rounded.sum() < total {
      rounded[(errors.min() else panic("there are three")).1] += step
    } else {
      rounded[(errors.max() else panic("there are three")).1] -= step
    }
  }

  times(rounded[0], rounded[1], rounded[2], rounded[3])
}

fn rounded_to(micros: CoreTime, step: Int) -> CoreTime {
  (micros.mul_div(1, step, :half_up) else panic("a step isn't 0")) * step
}

test "every mix of last digits is mended in the same way as by hand" {
  for digits in 0..10_000 {
    exact = times(digits % 10, 70 + digits / 10 % 10, digits / 100 % 10, digits / 1000)
    expect adding_up(exact, 5) == mended(exact, 10)
  }
}

// Four of these can make up all the time that 64 cores have.
type Part = Int where 0 <= it <= 16 * machine.end_of_time

test "parts of any size are mended in the same way as by hand" (
  drawn: [Part; 4],
  decimals: Decimals,
) {
  exact = times(drawn[0], drawn[1], drawn[2], drawn[3])
  expect adding_up(exact, decimals) == mended(exact, 10.pow(6 - decimals))
}
