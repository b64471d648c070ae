import ./machine { OutOfTime, end_of_time }

fn job(threads: Int, arrival: Int, length: Int) -> Job {
  Job { name: "job", threads, arrival, barriers: 1, fastest: 1, slowest: length }
}

// Writes each stint as JOB:FROM-STARTS-UNTIL, on four cores that take 1 of every 10 to switch.
fn schedule(jobs: [Job]) -> Text {
  var stints = List<Text>()
  simulate(Machine { cores: 4, quantum: 10, switch: 1 }, jobs, stint => {
    stints.push("{stint.job}:{stint.from}-{stint.starts}-{stint.until}")
  })

  stints.join(" ")
}

test "a job that has the machine to itself is switched in once" {
  expect schedule([job(4, 7, 25)]) == "0:7-8-17 0:17-17-27 0:27-27-33"
}

test "rows alternate, and a turn ends early when its jobs have all finished" {
  expect schedule([job(4, 0, 12), job(4, 0, 12)]) == "0:0-1-10 1:10-11-20 0:20-21-24 1:24-25-28"
}

test "a job that fills a hole carries on without a switch" {
  expect schedule([job(3, 0, 18), job(1, 0, 25), job(3, 0, 9)])
    == "0:0-1-10 1:0-1-10 2:10-11-20 1:10-10-20 0:20-21-30 1:20-20-26"
}

test "a job that arrives during a turn waits for its end, but one on an idle machine doesn't" {
  expect schedule([job(1, 50, 2), job(2, 0, 12), job(2, 3, 4)])
    == "1:0-1-10 1:10-10-13 2:10-11-15 0:50-51-53"
}

test "the clock can be run to its end, but not past it" {
  last = end_of_time - 6
  expect schedule([job(1, last, 5)]) == "0:{last}-{last + 1}-{end_of_time}"
  expect schedule([job(1, last, 6)]) fails OutOfTime {}
}
