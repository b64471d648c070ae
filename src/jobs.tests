import random

// Reads a line as the command would with 8 cores, and no --spin.
fn read_line(line: [u8]) -> Job? { parse_line(line, 8, none) }

fn parsed(line: Str) -> Job { read_line(line) else panic("the line has no job") }

test "a line gives a job, with its times in microseconds" {
  expect read_line(" pitching\t8  1.5s 5000 250us..2ms  # nightly") == Job {
    name: "pitching",
    threads: 8,
    arrival: 1_500_000,
    barriers: 5000,
    fastest: 250,
    slowest: 2000,
  }

  expect parsed("a 1 0 1 1h30m").time_alone() == 5_400_000_000
  expect parsed("a 1 1500ns 1 1ms").arrival == 1
  expect parsed("a 1 0s 1 0.0000000025h").slowest == 9
  expect parsed("a 2 0s 1 .5ms..1ms").fastest == 500
}

test "blank lines and comments hold no job" {
  expect read_line(each("", " \t", "# a 1 0s 1 1ms")) is none
}

test "each mistake is named" {
  expect read_line([0xff]) fails :not_utf8
  expect read_line("a 1 0s 1") fails :bad_fields
  expect read_line("a b 1 0s 1 1ms") fails :extra_field
  expect read_line("a 9 0s 1 1ms") fails :too_wide
}

test "a count is a whole number from 1 up" {
  count = each("0", "-1", "1.5", "many")
  expect read_line("a {count} 0s 1 1ms") fails :bad_threads
  expect read_line("a 1 0s {count} 1ms") fails :bad_barriers
}

test "an arrival has a unit, and is on the clock" {
  expect read_line("a 1 {each("-1s", "5", "1001y")} 1 1ms") fails :bad_arrival
}

test "a line's own spin limit overrides the default" {
  default_limit: Micros? = if each(true, false) { 7 } else { none }
  cases: List<(Str, Micros?)> = [
    ("", default_limit),
    ("# spin=1ms", default_limit),
    ("spin=0s", 0),
    ("spin=1ms # brief", 1000),
    ("spin=forever", none),
  ]
  for (ending, spin_limit) in cases {
    expect parse_line("a 2 0s 1 1ms {ending}", 8, default_limit)
      == Job { ..parsed("a 2 0s 1 1ms"), spin_limit }
  }
}

test "a spin limit has the form and range of an arrival, but isn't rounded" {
  expect read_line("a 1 0s 1 1ms spin={each("999ns", "1500ns", "0.5ns")}") fails :spin_fraction
  for good in ["0", "2000ns", ".5ms", "1h30m", "1000y"] {
    job = parsed("a 1 {good} 1 1ms spin={good}")
    expect job.spin_limit == job.arrival
  }

  for bad in ["", "-1s", "5", "1000y1us", "1ms..2ms", "1ms.1500us", "soon", "Forever"] {
    expect read_line("a 1 0s 1 1ms spin={bad}") fails :bad_spin
  }
}

test "any other sixth field is refused, and so is a seventh" {
  ending = each("1ms", "forever", "spin", "Spin=1ms", "spin= 1ms", "spin=1ms spin=1ms")
  expect read_line("a 1 0s 1 1ms {ending}") fails :extra_field
}

test "work is more than nothing, and its range rises" {
  work = each("0s", "0s..1ms", "2ms..1ms", "1ms..", "..1ms", "1001y")
  expect read_line("a 1 0s 1 {work}") fails :bad_work
  expect read_line("a 1 0s 1 999ns") fails :work_fraction
}

test "a range with three dots isn't read as ending in a fraction" {
  expect read_line("a 2 0s 1 100us...2ms") fails :bad_work
}

test "three dots are reported first, and a range's other mistakes from left to right" {
  expect read_line("a 2 0s 1 {each("1500ns...2ms", "1500ns..2ms...3ms")}") fails :bad_work
  expect read_line("a 2 0s 1 1500ns..{each("1ms.5us", "2ms..3ms", "soon")}") fails :work_fraction
  expect read_line("a 2 0s 1 {each("1ms.5us", "soon", "1001y1ns")}..1500ns") fails :bad_work
}

// Writes the time in any unit, with a fraction if it needs one.
fn written(micros: Int, edit rng: random.Rng) -> Text {
  (unit, places) = [("us", 0), ("ms", 3), ("s", 6)][rng.below(3)]
  (whole, fraction) = (micros / 10.pow(places), micros % 10.pow(places))
  if fraction == 0 { "{whole}{unit}" } else { "{whole}.{fraction.zero_pad(places)}{unit}" }
}

test "two times with dots between them are read as those times, or else refused" (seed: u32) {
  var rng = random.new(seed)
  times = List.filled_by(2, _ => rng.between(1, 99) * 10.pow(rng.below(7))).sorted()
  (low, high) = (written(times[0], edit rng), written(times[1], edit rng))
  for dots in 1..=4 {
    range = "{low}{".".repeat(dots)}{high}"
    expect read_line("a 2 {range} 1 1ms") fails :bad_arrival
    if dots == 2 {
      job = parsed("a 2 0s 1 {range}")
      expect (job.fastest, job.slowest) == (times[0], times[1])
    } else {
      expect read_line("a 2 0s 1 {range}") fails :bad_work
    }
  }
}

// Writes whole microseconds, and the decimals that follow them, in any unit.
fn written_finely(micros: Int, decimals: Str, edit rng: random.Rng) -> Text {
  (ms, us) = (micros / 1000, (micros % 1000).zero_pad(3))
  seconds = "{ms / 1000}.{(ms % 1000).zero_pad(3)}{us}{decimals}"
  padded = decimals.pad_end(3, '0')
  match rng.below(6) {
    0 => "{micros}{padded[..3]}{if padded.size > 3 { "." } else { "" }}{padded[3..]}ns"
    1 => "{micros}.{padded}us"
    2 => "{ms}.{us}{decimals}ms"
    3 => "{ms}ms{us}.{padded}us"
    4 => "{seconds}s"
    else => "PT{seconds}S"
  }
}

test "WORK and a spin limit are read exactly as written, or else refused" (seed: u32) {
  var rng = random.new(seed)
  micros = rng.between(1, 10.pow(rng.between(1, 12)))
  zeros = "0".repeat(rng.below([4, 40][rng.below(2)]))
  whole = written_finely(micros, zeros, edit rng)
  job = parsed("a 2 {whole} 1 {whole}..{whole} spin={whole}")
  expect (job.arrival, job.fastest, job.slowest) == (micros, micros, micros)
  expect job.spin_limit == micros

  finer = written_finely(micros, "{zeros}{rng.between(1, 9)}", edit rng)
  expect parsed("a 2 {finer} 1 1ms").arrival == micros
  for (ending, field) in [
    ("{finer}", "WORK"),
    ("{finer}..1y", "WORK"),
    ("1us..{finer}", "WORK"),
    ("1ms spin={finer}", "spin="),
  ] {
    expect complaint("a 2 0s 1 {ending}") == "{field} must be in whole microseconds"
  }
}

fn complaint(line: Str) -> Text {
  _ = read_line(line) catch problem { return "{problem.message}" }
  "none"
}

test "a job can be as long as the clock, and no longer" {
  expect parsed("a 8 0s 1000 1y").total_work() == 8 * end_of_time
  expect read_line("a 1 0s {each(1001, Int.max_value())} 1y") fails :too_long
}

test "a range of work is spread evenly over the threads" {
  job = parsed("a 4 0s 3 10us..20us")
  expect List.filled_by(4, thread => job.work(thread)) == [10, 13, 16, 20]
  expect job.time_alone() == 60 and job.total_work() == 177
  expect parsed("a 1 0s 3 10us..20us").total_work() == 60
}

test "jobs that arrive together keep their order" {
  lines = ["a 1 2s 1 1s", "b 1 1s 1 1s", "c 1 2s 1 1s", "d 1 1s 1 1s"]
  expect in_arrival_order(lines.map(line => parsed(line))) == [1, 3, 0, 2]
}
