// Follows a job's threads through their barriers when each is started and stopped by itself.
//
// Barriers aren't events. A team is only brought up to date when one of its threads starts or
// stops, and a run of barriers that it passed with all its threads running is skipped by a
// division.
import ./jobs { Job }
import ./machine { Micros }
import ./masks { Core, Mask }

// The time of something that won't happen unless a thread is started.
pub const not_due = Int.max_value()

// `left` is the work that remains before the next barrier. If the thread is running, that's what
// remained at `since`, which is in the future while its core is still switching to it.
type Thread { work: Micros, left: Micros, since: Int = 0 }

pub type Team {
  pub readonly cores: Mask,
  threads: List<Thread>,  // by core, from the lowest
  slowest: Micros,
  barriers_left: Int,
  pub readonly running: Mask = 0,
  holding_up: Mask,         // the stopped threads that haven't reached the next barrier
  opens_at: Int = not_due,  // when the last thread will reach that barrier
}

// No thread is running at first.
pub fn Team.new(job: Job, cores: Mask) -> Team {
  require cores.count_ones() == job.threads

  Team {
    cores,
    threads: List.filled_by(job.threads, at => Thread { work: job.work(at), left: job.work(at) }),
    slowest: job.slowest,
    barriers_left: job.barriers,
    holding_up: cores,
  }
}

// The core begins to switch to its thread at `now`, and the thread runs from `starts`.
pub fn Team.start(edit self, core: Core, now: Micros, starts: Int) {
  @catch_up(now)
  @threads[@thread_on(core)].since = starts
  @running |= masks.only(core)
  if @holding_up == masks.only(core) { @opens_at = @last_arrival() }
  @holding_up &= ~masks.only(core)
}

pub fn Team.stop(edit self, core: Core, now: Micros) {
  @catch_up(now)
  edit thread = @threads[@thread_on(core)]
  if now < thread.since { panic("a thread can't be stopped during its switch") }
  thread.left = max(thread.left - (now - thread.since), 0)  // It spun for the rest.
  @running &= ~masks.only(core)
  if thread.left > 0 {
    @holding_up |= masks.only(core)
    @opens_at = not_due
  }
}

// Returns when the job will finish if no thread is started or stopped first, or else `not_due`.
pub fn Team.finish_time(self) -> Int {
  if @barriers_left == 1 { return @opens_at }
  if @running != @cores { return not_due }

  // The next barrier but one may wait for a switch too. After that the slowest sets the pace.
  var second = 0
  for thread in @threads {
    second = max(second, max(thread.since, @opens_at) + thread.work)
  }

  second + (@barriers_left - 2) * @slowest
}

// Passes each barrier that has opened by now. None of them is the last, or the job would be over.
inline fn Team.catch_up(edit self, now: Micros) {
  while @opens_at <= now { @pass_barrier(now) }
}

fn Team.pass_barrier(edit self, now: Micros) {
  var opened = @opens_at, passed = 1
  if @running == @cores and @threads.all(thread => thread.since <= opened) {
    passed += (now - opened) / @slowest
    opened += (passed - 1) * @slowest
  }

  if passed >= @barriers_left { panic("a job was left running after it had finished") }
  @barriers_left -= passed
  for edit thread in @threads {
    thread.left = thread.work
    thread.since = max(thread.since, opened)
  }

  @holding_up = @cores & ~@running
  @opens_at = if @holding_up == 0 { @last_arrival() } else { not_due }
}

// Every thread that has work left must be running.
fn Team.last_arrival(self) -> Int {
  var last = 0
  for thread in @threads {
    if thread.left > 0 { last = max(last, thread.since + thread.left) }
  }

  last
}

inline fn Team.thread_on(self, core: Core) -> Int { (@cores & (masks.only(core) - 1)).count_ones() }
