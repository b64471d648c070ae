import ./jobs { Job }
import ./solo { RoundStart }

// Job 0 has cores 0 and 1 until 30, and job 1 has cores 2 and 3 until 20.
fn two_solos() -> Solos {
  var solos = Solos.new()
  for number, barriers in [3, 2] {
    job = Job {
      name: "pair",
      threads: 2,
      arrival: 0,
      barriers,
      fastest: 2,
      slowest: 10,
      spin_limit: 3,
    }

    start = RoundStart { time: 0, woken: 0, barriers_left: barriers }
    solos.add(Solo.new(number, job, 0b11 << (2 * number), 0, start))
  }

  solos
}

test "a solo is taken out for any one of its cores, and frees them all" {
  var solos = two_solos()
  expect solos.take_on(0b10000) is none and solos.cores == 0b1111
  expect solos.take_on(0b10100)?.job == 1 and solos.cores == 0b0011
}

test "solos are taken out as they finish" {
  var solos = two_solos()
  expect solos.earliest_finish() == 20 and solos.take_finished(19) is none
  expect solos.take_finished(20)?.job == 1 and solos.earliest_finish() == 30
  expect solos.take_finished(30)?.job == 0 and solos.earliest_finish() == not_due
}
