import ./machine

// Starts from the nearest times, and moves one at a time until they add up, as NOTES.md says. The
// first is useful time, which is never moved.
fn mended(parts: [CoreTime; 4], step: Int) -> [CoreTime; 4] {
  var rounded = parts
  for edit part in rounded { part = rounded_to(part, step) }
  total = rounded_to(parts.sum(), step)
  while rounded.sum() != total {
    errors = [1, 2, 3].map(at => (rounded[at] - parts[at], at))
    if rounded.sum() < total {
      rounded[(errors.min() else panic("there are three")).1] += step
    } else {
      rounded[(errors.max() else panic("there are three")).1] -= step
    }
  }

  rounded
}

fn rounded_to(micros: CoreTime, step: Int) -> CoreTime {
  (micros.mul_div(1, step, :half_up) else panic("a step isn't 0")) * step
}

test "every mix of last digits is mended in the same way as by hand" {
  for digits in 0..10_000 {
    parts: [CoreTime; 4] = [digits % 10, 70 + digits / 10 % 10, digits / 100 % 10, digits / 1000]
    expect adding_up(parts, 5) == mended(parts, 10)
  }
}

// Four of these can make up all the time that 64 cores have.
type Part = Int where 0 <= it <= 16 * machine.end_of_time

test "parts of any size are mended in the same way as by hand" (
  drawn: [Part; 4],
  decimals: Decimals,
) {
  parts: [CoreTime; 4] = [drawn[0], drawn[1], drawn[2], drawn[3]]
  expect adding_up(parts, decimals) == mended(parts, 10.pow(6 - decimals))
}
