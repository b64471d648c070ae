// Simulates independent scheduling, in which each core takes turns among its own threads and knows
// nothing of the others. A thread that waits at a barrier spins, and so keeps its core, until it
// reaches its job's spin limit. Then it sleeps until the barrier opens.
//
// A job that sleeps is followed as a Solo, which is far quicker, from when it has its cores to
// itself until it finishes or another job arrives on one of them.
import ./jobs { Job, in_arrival_order }
import ./ledger { Entry, Stint }
import ./loads { Loads }
import ./machine { Machine, Micros, on_the_clock }
import ./masks { Core, Mask }
import ./queues { Queues }
import ./solo { RoundStart, Solo }
import ./solos { Solos }
import ./team { Team, not_due }
import ./timers { Timers }

// From its arrival to its finish, a job is either a team or a solo, and all its threads count in
// `loads`. A team's threads are in `queues` unless they're asleep, and it has as running just those
// that are on their cores. A solo's threads aren't in `queues`, and no other job has its cores.
type Scheduler {
  machine: Machine,
  loads: Loads,
  queues: Queues,
  teams: List<Team?>,  // by job
  solos: Solos,

  // Cores of the jobs that begin a round at this moment, and are likely to sleep.
  sleepy: Mask = 0,

  // No job finishes before this, and no thread sleeps or wakes. It can be too early.
  earliest_event: Int = not_due,
}

// Passes each stretch that a thread has on its core to `record`, in that core's order. Of the
// things that happen at one time, barriers and finishes come first, then sleeps, then wake-ups,
// then arrivals, and then the timers' ticks.
pub fn simulate(machine: Machine, jobs: [Job], record: fn(Entry)) {
  var scheduler = Scheduler {
    machine,
    loads: Loads.new(),
    queues: Queues.new(machine.cores),
    teams: List.filled_by(jobs.size, _ => none),
    solos: Solos.new(),
  }

  var timers = Timers.new(machine), arrivals = Deque.of(in_arrival_order(jobs))
  while scheduler.queues.busy | scheduler.solos.cores != 0 or not arrivals.is_empty() {
    next_arrival = if arrivals.first() is some(job) { Int(jobs[job].arrival) } else { not_due }

    // A tick changes nothing on a core that has only one thread awake.
    crowded = scheduler.queues.crowded()
    while crowded != 0 {
      tick = timers.next(crowded)
      if tick.time >= min(next_arrival, scheduler.earliest_event) { break }
      timers.pass(tick)
      scheduler.end_turn(tick.core, on_the_clock(tick.time), record)
    }

    now = on_the_clock(min(next_arrival, scheduler.earliest_event))
    timers.skip_to(now)
    scheduler.handle_events(now, record)
    while arrivals.first() is some(job) and jobs[job].arrival == now {
      scheduler.admit(job, jobs, record)
      arrivals.pop_front()
    }

    masks.each_core(scheduler.idle_cores(), core => {
      scheduler.start_next(core, now, machine.switch)
    })

    scheduler.begin_solos(jobs, now, record)
  }
}

fn Scheduler.idle_cores(self) -> Mask {
  masks.first(@machine.cores) & ~(@queues.busy | @solos.cores)
}

fn Scheduler.admit(edit self, number: Size, jobs: [Job], record: fn(Entry)) {
  job = jobs[number]
  cores = @loads.occupy(masks.first(@machine.cores), job.threads)
  while @solos.take_on(cores) is some(solo) { @interrupt(solo, jobs, job.arrival, record) }
  team = Team.new(job, cores, job.barriers)
  if team.sleeps_even_in_step() { @sleepy |= cores }
  @add_team(number, team)
}

// Makes a solo of each sleepy job that has its cores to itself. Its threads have all been started.
fn Scheduler.begin_solos(edit self, jobs: [Job], now: Micros, record: fn(Entry)) {
  var unseen = replace(edit @sleepy, 0) & ~@loads.crowded
  while unseen != 0 {
    job = @queues.job_on(unseen.trailing_zeros())
    Team { cores, barriers_left, .. } = team_of(@teams, job)
    unseen &= ~cores
    if not masks.are_apart(cores, @loads.crowded) { continue }

    // A thread that's partway through a switch puts this off until the next barrier.
    woken = @queues.just_started(cores, now)
    if @queues.is_switching(cores & ~woken, now) { continue }

    masks.each_core(cores & ~woken, core => record(:stint(@queues.stint(core, now))))
    start = RoundStart { time: now, woken, barriers_left }
    solo = Solo.new(job, jobs[job], cores, @machine.switch, start)
    @plan_event(solo.finish)
    @remove_team(job)
    @solos.add(solo)
  }
}

// Makes a team of a solo again, as of the last barrier that opened before now, and then handles
// the events that it has had since. A barrier that opens just now is one of those, or else the
// threads would seem not to have run yet, and a tick would pass them by.
fn Scheduler.interrupt(edit self, solo: Solo, jobs: [Job], now: Micros, record: fn(Entry)) {
  start = solo.run_until(now - 1, record)
  @add_team(solo.job, Team.new(jobs[solo.job], solo.cores, start.barriers_left))
  masks.each_core(solo.cores, core => {
    @start_next(core, start.time, if masks.has(start.woken, core) { @machine.switch } else { 0 })
  })

  while @earliest_event <= now { @handle_events(@earliest_event, record) }
}

// The team's threads all wait for their cores at first.
fn Scheduler.add_team(edit self, job: Size, take team: Team) {
  @queues.join(job, team.cores)
  @teams[job] = team
}

fn Scheduler.remove_team(edit self, job: Size) {
  team = team_of(@teams, job)
  @queues.leave(team.cores & ~team.asleep, running: team.running)
  @teams[job] = none
}

// Returns the team of a job that has a thread on a core.
inline fn team_of(teams: [Team?], job: Size) -> edit Team {
  teams[job] else panic("a core is running a job that has finished, or is a solo")
}

inline fn Scheduler.plan_event(edit self, time: Int) {
  @earliest_event = min(@earliest_event, time)
}

// Sends the core's thread to the back of its queue, unless it has had no time to run yet.
fn Scheduler.end_turn(edit self, core: Core, now: Micros, record: fn(Entry)) {
  if not @queues.has_run(core, now) { return }
  record(:stint(@queues.stint(core, now)))
  edit team = team_of(edit @teams, @queues.job_on(core))
  team.stop(core, now)

  // Its partners may now have to wait for long enough to sleep.
  @plan_event(team.earliest_sleep)
  @queues.send_back(core)
  @start_next(core, now, @machine.switch)
}

// This runs at every tick, so it's inlined, as are `Team.start`, `Team.stop`, `Ledger.book` and the
// steps of `handle_events` that run at every sleep.
inline fn Scheduler.start_next(edit self, core: Core, now: Micros, switch: Micros) {
  while @queues.next_waiting(core) is some(job) {
    edit team = @teams[job] else continue  // The job finished while this thread was waiting.
    @queues.start(core, job, now, now + switch)
    team.start(core, now, now + switch)
    @plan_event(team.earliest_event())
    return
  }
}

// Handles the finishes, sleeps and wake-ups that are due now, and moves `earliest_event` on. Only a
// job with a thread on a core can have any. No job's barrier depends on another job at the same
// moment, so the order of the jobs only matters to the threads that join a queue.
fn Scheduler.handle_events(edit self, now: Micros, record: fn(Entry)) {
  @earliest_event = not_due
  if @solos.cores != 0 { @finish_solos(now, record) }
  var unseen = @queues.busy, woken = List<(Size, Mask)>()
  while unseen != 0 {
    job = @queues.job_on(unseen.trailing_zeros())
    edit team = team_of(edit @teams, job)
    unseen &= ~team.running
    due = team.earliest_event()
    if due > now {
      @plan_event(due)
    } else if team.finish_time() <= now {
      @finish_team(job, now, record)
    } else {
      wakers = team.wake(now)
      if wakers != 0 { woken.push((job, wakers)) }
      @put_to_sleep(job, now, record)
    }
  }

  @rejoin(edit woken)
}

fn Scheduler.finish_team(edit self, job: Size, now: Micros, record: fn(Entry)) {
  team = team_of(@teams, job)
  masks.each_core(team.running, core => record(:stint(@queues.stint(core, now))))
  @loads.vacate(team.cores)
  @remove_team(job)
}

// Frees the cores of the job's threads that have just spun for their limit.
inline fn Scheduler.put_to_sleep(edit self, job: Size, now: Micros, record: fn(Entry)) {
  edit team = team_of(edit @teams, job)
  sleepers = team.fall_asleep(now)
  masks.each_core(sleepers, core => {
    record(:stint(Stint { ..@queues.stint(core, now), ends_in_sleep: true }))
  })

  @queues.leave(sleepers, running: sleepers)
  @plan_event(team.earliest_event())
}

// Puts the threads that have just woken back in their queues, in the order of their jobs' lines.
inline fn Scheduler.rejoin(edit self, edit woken: [(Size, Mask)]) {
  woken.sort()
  for (job, cores) in woken {
    @queues.join(job, cores)
    @sleepy |= cores
  }
}

fn Scheduler.finish_solos(edit self, now: Micros, record: fn(Entry)) {
  while @solos.take_finished(now) is some(solo) {
    _ = solo.run_until(now, record)
    @loads.vacate(solo.cores)
  }

  @plan_event(@solos.earliest_finish())
}
