// Follows a job's threads through their barriers when each is started and stopped by itself.
//
// A barrier isn't an event unless a thread sleeps at it. A team is only brought up to date when one
// of its threads starts, stops, sleeps or wakes, and a run of barriers that it passed with all its
// threads running is skipped by a division.
import ./jobs { Job }
import ./machine { Micros }
import ./masks { Core, Mask }

// The time of something that won't happen unless a thread is started.
pub const not_due = Int.max_value()

// `left` is the work that remains before the next barrier, and `spun` is how long the thread has
// spun there. If it's running, both are as they were at `since`, which is in the future while its
// core is still switching to it.
type Thread { work: Micros, left: Micros, spun: Micros = 0, since: Size = 0 }

// Returns when a running thread will have spun for this long, if its barrier stays shut.
inline fn Thread.sleep_time(self, limit: Micros) -> Int { @since + @left + limit - @spun }

// The thread's barrier has to have stayed shut.
inline fn Thread.run_until(edit self, now: Micros) {
  // Each microsecond goes on work or else on spinning, and the work comes first.
  claim (old @left - @left) + (@spun - old @spun) == now - old @since
  claim @left <= old @left and @spun >= old @spun and (@spun == old @spun or @left == 0)

  // Its time to sleep is just when it's waiting at the barrier, and has spun for its limit.
  claim every limit: Micros {
    due = (old self).sleep_time(limit)
    if old @spun <= limit {
      (@spun <= limit) == (now <= due) and (@left == 0 and @spun == limit) == (now == due)
    }
  }

  if now < @since { panic("a thread can't be stopped during its switch") }
  worked = min(now - @since, @left)
  @left -= worked
  @spun += now - @since - worked
}

pub type Team {
  pub readonly cores: Mask,
  threads: List<Thread>,  // by core, from the lowest
  slowest: Micros,
  spin_limit: Micros?,
  pub readonly barriers_left: Int,
  pub readonly running: Mask = 0,
  pub readonly asleep: Mask = 0,
  holding_up: Mask,         // the stopped threads that haven't reached the next barrier
  opens_at: Int = not_due,  // when the last thread will reach that barrier

  // No running thread has spun for its limit before this. It can be too early, if a thread has been
  // stopped since it was set.
  pub readonly earliest_sleep: Int = not_due,
}

// The job is at the start of a round, with this many barriers to go, and no thread running.
pub fn Team.new(job: Job, cores: Mask, barriers_left: Int) -> Team {
  require cores.count_ones() == job.threads, 1 <= barriers_left <= job.barriers

  Team {
    cores,
    threads: List.filled_by(job.threads, at => Thread { work: job.work(at), left: job.work(at) }),
    slowest: job.slowest,
    spin_limit: job.spin_limit,
    barriers_left,
    holding_up: cores,
  }
}

// The core begins to switch to its thread at `now`, and the thread runs from `starts`.
pub inline fn Team.start(edit self, core: Core, now: Micros, starts: Int) {
  @catch_up(now)
  edit thread = @threads[@thread_on(core)]
  thread.since = starts
  if @spin_limit is some(limit) {
    @earliest_sleep = min(@earliest_sleep, thread.sleep_time(limit))
  }

  @running |= masks.only(core)
  if @holding_up == masks.only(core) { @opens_at = @last_arrival() }
  @holding_up &= ~masks.only(core)
}

pub inline fn Team.stop(edit self, core: Core, now: Micros) {
  @catch_up(now)
  edit thread = @threads[@thread_on(core)]
  thread.run_until(now)
  @running &= ~masks.only(core)

  // Nobody looks at a team that's off every core, so its time would be left in the past.
  if @running == 0 { @earliest_sleep = not_due }
  if thread.left > 0 {
    @holding_up |= masks.only(core)
    @opens_at = not_due
  }
}

// Returns the cores of the threads that wake, which is all the sleepers if their barrier opens now.
// That mustn't be the last one.
pub fn Team.wake(edit self, now: Micros) -> Mask {
  if @opens_at <= now { replace(edit @asleep, 0) } else { 0 }
}

// Stops the threads that have spun for their limit, and returns their cores. A barrier that opens
// now is passed first, so nobody sleeps at it.
pub fn Team.fall_asleep(edit self, now: Micros) -> Mask {
  claim result == 0 or @opens_at > now  // Nobody falls asleep at an open barrier.

  limit = @spin_limit else return 0
  @catch_up(now)
  var sleepers: Mask = 0
  masks.each_core(@running, core => {
    due = @threads[@thread_on(core)].sleep_time(limit)
    if due < now { panic("a thread was left spinning past its limit") }
    if due == now { sleepers |= masks.only(core) }
  })

  masks.each_core(sleepers, core => @stop(core, now))
  @asleep |= sleepers
  @earliest_sleep = @first_sleep()
  sleepers
}

// Returns a time before which the job won't finish and none of its threads will sleep or wake,
// unless one is started or stopped first.
pub inline fn Team.earliest_event(self) -> Int {
  if @asleep != 0 { return min(@earliest_sleep, @opens_at) }
  if @earliest_sleep == not_due or @keeps_in_step() { return @finish_time() }
  min(@earliest_sleep, @finish_time())
}

// Says whether the threads will all leave the next barrier together, and then never wait for each
// other long enough to sleep.
fn Team.keeps_in_step(self) -> Bool {
  @running == @cores
    and @opens_at <= @earliest_sleep
    and not @sleeps_even_in_step()
    and @threads.all(thread => thread.since <= @opens_at)
}

// Says whether the fastest thread, which is the first, waits long enough to sleep even if they all
// set off together.
pub inline fn Team.sleeps_even_in_step(self) -> Bool {
  @spin_limit is some(limit) and @slowest - @threads[0].work > limit
}

// Returns when the job will finish if no thread starts, stops or sleeps first, or else `not_due`.
pub fn Team.finish_time(self) -> Int {
  if @barriers_left == 1 { return @opens_at }
  if @running != @cores { return not_due }

  // The next barrier but one may wait for a switch too. After that the slowest sets the pace.
  var second = 0
  for thread in @threads {
    second = max(second, max(thread.since, @opens_at) + thread.work)
  }

  second + (@barriers_left - 2) * @slowest
}

// Passes each barrier that has opened by now. None of them is the last, or the job would be over.
inline fn Team.catch_up(edit self, now: Micros) {
  while @opens_at <= now { @pass_barrier(now) }
}

fn Team.pass_barrier(edit self, now: Micros) {
  var opened: Size = @opens_at, passed = 1
  if @running == @cores and @threads.all(thread => thread.since <= opened) {
    passed += (now - opened) / @slowest
    opened += (passed - 1) * @slowest
  }

  if passed >= @barriers_left { panic("a job was left running after it had finished") }
  if @asleep != 0 {
    panic("a thread was left asleep after its barrier had opened")
  }

  @barriers_left -= passed
  for edit thread in @threads {
    thread.left = thread.work
    thread.spun = 0
    thread.since = max(thread.since, opened)
  }

  @holding_up = @cores & ~@running
  @opens_at = if @holding_up == 0 { @last_arrival() } else { not_due }
  @earliest_sleep = @first_sleep()
}

// Returns when a running thread will first have spun for its limit, if the barrier stays shut.
fn Team.first_sleep(self) -> Int {
  limit = @spin_limit else return not_due
  var first = not_due
  masks.each_core(@running, core => {
    first = min(first, @threads[@thread_on(core)].sleep_time(limit))
  })

  first
}

// Every thread that has work left must be running.
fn Team.last_arrival(self) -> Int {
  var last = 0
  for thread in @threads {
    if thread.left > 0 { last = max(last, thread.since + thread.left) }
  }

  last
}

inline fn Team.thread_on(self, core: Core) -> Int { (@cores & (masks.only(core) - 1)).count_ones() }
