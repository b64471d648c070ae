// The analysts' jobs, and the lines that describe them: NAME THREADS ARRIVAL BARRIERS WORK, which
// may be followed by spin=TIME or spin=forever.
import ./machine { Micros, end_of_time }
import ./masks { CoreCount }
import ./times

// Each thread computes and then waits at a barrier for the others, and the job finishes when they
// have all reached the last one. `fastest` and `slowest` are the least and the most that a thread
// computes before each barrier.
pub data Job {
  name: Text,
  threads: CoreCount,
  arrival: Micros,
  barriers: Int,
  fastest: Micros,
  slowest: Micros,
  spin_limit: Micros? = none,  // how long a thread spins before it sleeps, or none for forever
} where 1 <= fastest <= slowest, 1 <= barriers <= end_of_time / slowest

// Returns what one thread computes before each barrier. The threads are spread evenly from the
// fastest to the slowest, and an only thread counts as the slowest.
pub fn Job.work(self, thread: Int) -> Micros {
  require 0 <= thread < @threads
  claim @fastest <= result <= @slowest
  claim if thread == @threads - 1 { result == @slowest }

  if thread == @threads - 1 { return @slowest }
  @fastest + (@slowest - @fastest) * thread / (@threads - 1)
}

// Returns how long the job takes if its threads are never interrupted.
pub fn Job.time_alone(self) -> Micros { @barriers * @slowest }

// Returns all that the job computes, added up over its threads.
pub fn Job.total_work(self) -> Int {
  claim never panics
  claim result == @barriers * range_list(0, @threads).sum(thread => @work(thread))
  claim @threads * @barriers * @fastest <= result <= @threads * @barriers * @slowest

  per_barrier = List.filled_by(@threads, thread => @work(thread)).sum(work => Int(work))
  prove 0 <= per_barrier <= @threads * @slowest and @barriers * @slowest <= end_of_time
  prove @barriers * per_barrier <= @threads * (@barriers * @slowest) <= @threads * end_of_time
  @barriers * per_barrier
}

// Says whether the jobs would outlast the clock even as gangs that never switch and leave no hole.
pub fn plainly_outlast_the_clock(jobs: [Job], cores: CoreCount) -> Bool {
  jobs.any(job => job.arrival + job.time_alone() > end_of_time)
    or jobs.sum(job => i128(job.threads) * job.time_alone()) > cores * end_of_time
}

// Returns the jobs' positions, by arrival. Those that arrive together stay in the order given.
pub fn in_arrival_order(jobs: [Job]) -> List<Size> {
  claim result.size == jobs.size and every job in result { job < jobs.size }
  claim every job in 0..jobs.size { result.has(job) }
  claim every i, later in result {
    every earlier in result[..i] {
      jobs[earlier].arrival < jobs[later].arrival
        or jobs[earlier].arrival == jobs[later].arrival and earlier < later
    }
  }

  var order = List.filled_by(jobs.size, at => Size(at))
  order.sort_by_int(at => jobs[at].arrival)
  order
}

pub table Problem | message: LogLine {
  not_utf8        | "the line isn't UTF-8"
  bad_fields      | "expected NAME THREADS ARRIVAL BARRIERS WORK, as in `pitching 8 0s 5000 2ms`"
  extra_field     | "expected NAME THREADS ARRIVAL BARRIERS WORK, and at most one spin= after them"
  bad_threads     | "THREADS must be a whole number, 1 or more"
  too_wide        | "the job has more threads than the machine has cores (see --cores)"
  bad_arrival     | "ARRIVAL must be a time from 0s to 1,000 years, such as 1.5s"
  bad_barriers    | "BARRIERS must be a whole number, 1 or more"
  bad_work        | "WORK must be a time from 1us to 1,000 years, or a rising range such as 1ms..2ms"
  work_fraction   | "WORK must be in whole microseconds"
  bad_spin        | "spin= must be `forever`, or a time from 0s to 1,000 years, such as 100us"
  spin_fraction   | "spin= must be in whole microseconds"
  too_long        | "the job would take more than 1,000 years"
}

// Returns none for a line that's blank, or has only a comment. The job has `default_limit` as its
// spin limit, unless the line gives its own.
pub fn parse_line(line: [u8], cores: CoreCount, default_limit: Micros?) -> Job? {
  claim if succeeds and result is some(job) { job.threads <= cores }

  text = line.cut('#').0.utf8() else fail Problem.not_utf8
  fields = text.words().list()
  if fields.is_empty() { return none }
  [name, threads_text, arrival_text, barriers_text, work_text, ..] =
    fields else fail Problem.bad_fields
  spin_limit = match fields[5..] {
    [] => default_limit
    [field] => parse_spin_limit(field)
    else => fail Problem.extra_field
  }

  threads = parse_count(threads_text) else fail Problem.bad_threads
  if threads > cores { fail Problem.too_wide }
  arrival = times.parse(arrival_text, :rounded_down) else fail Problem.bad_arrival
  barriers = parse_count(barriers_text) else fail Problem.bad_barriers
  (fastest, slowest) = parse_work(work_text)
  if barriers > end_of_time / slowest { fail Problem.too_long }
  Job { name, threads, arrival, barriers, fastest, slowest, spin_limit }
}

fn parse_spin_limit(field: Str) -> Micros? {
  text = field.strip_prefix("spin=") else fail Problem.extra_field
  if text == "forever" { return none }
  parse_exact_time(text, :bad_spin, :spin_fraction)
}

fn parse_count(text: Str) -> Int? {
  count = try text.to_int()
  if count >= 1 { count } else { none }
}

fn parse_work(text: Str) -> (Micros, Micros) {
  if times.has_stray_dot(text) { fail Problem.bad_work }
  (low, high) = text.cut_text("..")
  fastest = parse_exact_time(low, :bad_work, :work_fraction)
  slowest = if high is some(top) {
    parse_exact_time(top, :bad_work, :work_fraction)
  } else {
    fastest
  }

  if not (1 <= fastest <= slowest) { fail Problem.bad_work }
  (fastest, slowest)
}

// Fails with `fraction` if all that's wrong with the time is that it isn't whole microseconds.
fn parse_exact_time(text: Str, bad_time: Problem, fraction: Problem) -> Micros {
  if times.parse(text, :exact) is some(micros) { return micros }
  fail if times.parse(text, :rounded_down) is none { bad_time } else { fraction }
}
