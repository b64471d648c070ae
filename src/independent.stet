// Simulates independent scheduling, in which each core takes turns among its own threads and knows
// nothing of the others. A thread that waits at a barrier spins, and so keeps its core, until it
// reaches its job's spin limit. Then it sleeps until the barrier opens.
//
// A job that sleeps is followed as a Solo, which is far quicker, from when it has its cores to
// itself until it finishes or another job arrives on one of them.
import ./jobs { Job, in_arrival_order }
import ./ledger { Entry, Stint }
import ./loads { Loads }
import ./machine { Machine, Micros, on_the_clock }
import ./masks { Core, Mask }
import ./solo { Place, Solo }
import ./team { Team, not_due }
import ./timers { Timers }

// A core runs `job` if it's busy. Jobs that have finished are dropped from `waiting` when they
// reach its front.
type RunQueue { job: Size = 0, from: Micros = 0, starts: Int = 0, waiting: Deque<Size> = Deque() }

type Scheduler {
  machine: Machine,
  queues: List<RunQueue>,
  teams: List<Team?>,  // by job, from when it arrives until it finishes, unless it's a solo
  solos: List<Solo> = [],
  loads: Loads,
  awake: Loads,  // the same, without the sleepers
  busy: Mask = 0,
  solo_cores: Mask = 0,  // these aren't in `busy` or `awake`

  // Cores of the jobs that begin a round at this moment, and are likely to sleep.
  sleepy: Mask = 0,

  // No job finishes before this, and no thread sleeps or wakes. It can be too early.
  earliest_event: Int = not_due,
}

// Passes each stretch that a thread has on its core to `record`, in that core's order. Of the
// things that happen at one time, barriers and finishes come first, then sleeps, then wake-ups,
// then arrivals, and then the timers' ticks.
pub fn simulate(machine: Machine, jobs: [Job], record: fn(Entry)) {
  var scheduler = Scheduler {
    machine,
    queues: List.filled_by(machine.cores, _ => RunQueue {}),
    teams: List.filled_by(jobs.size, _ => none),
    loads: Loads.new(),
    awake: Loads.new(),
  }

  var timers = Timers.new(machine), arrivals = Deque.of(in_arrival_order(jobs))
  while scheduler.busy | scheduler.solo_cores != 0 or not arrivals.is_empty() {
    next_arrival = if arrivals.first() is some(job) { Int(jobs[job].arrival) } else { not_due }

    // A tick changes nothing on a core that has only one thread awake.
    crowded = scheduler.awake.crowded
    while crowded != 0 {
      tick = timers.next(crowded)
      if tick.time >= min(next_arrival, scheduler.earliest_event) { break }
      timers.pass(tick)
      scheduler.end_turn(tick.core, on_the_clock(tick.time), record)
    }

    now = on_the_clock(min(next_arrival, scheduler.earliest_event))
    timers.skip_to(now)
    scheduler.handle_events(now, record)
    while arrivals.first() is some(job) and jobs[job].arrival == now {
      scheduler.admit(job, jobs, record)
      arrivals.pop_front()
    }

    masks.each_core(scheduler.idle_cores(), core => scheduler.start_next(core, now))
    scheduler.begin_solos(jobs, now, record)
  }
}

fn Scheduler.idle_cores(self) -> Mask { masks.first(@machine.cores) & ~(@busy | @solo_cores) }

fn Scheduler.admit(edit self, number: Size, jobs: [Job], record: fn(Entry)) {
  job = jobs[number]
  cores = @loads.occupy(masks.first(@machine.cores), job.threads)
  while @solos.find_where(solo => not masks.are_apart(solo.cores, cores)) is some(at) {
    @interrupt(@solos.swap_remove(at), jobs, job.arrival, record)
  }

  @teams[number] = Team.new(job, cores)
  @enqueue(number, cores)
  if job.slowest - job.work(0) > (job.spin_limit else not_due) { @sleepy |= cores }
}

// Makes a solo of each sleepy job that has its cores to itself. Its threads have all been started.
fn Scheduler.begin_solos(edit self, jobs: [Job], now: Micros, record: fn(Entry)) {
  var unseen = replace(edit @sleepy, 0) & ~@loads.crowded
  while unseen != 0 {
    job = @queues[unseen.trailing_zeros()].job
    cores = @team(job).cores
    unseen &= ~cores
    if not masks.are_apart(cores, @loads.crowded) { continue }

    // A thread that's partway through a switch puts this off until the next barrier.
    woken = @cores_where(cores, queue => queue.from == now)
    if @cores_where(cores & ~woken, queue => queue.starts > now) != 0 { continue }

    masks.each_core(cores & ~woken, core => record(:stint(@queues[core].stint(core, now))))
    place = Place { time: now, woken, barriers_left: @team(job).barriers_left }
    solo = Solo.new(job, jobs[job], cores, @machine.switch, place)
    @earliest_event = min(@earliest_event, solo.finish)
    @solos.push(solo)
    @solo_cores |= cores
    @busy &= ~cores
    @awake.vacate(cores)
    @teams[job] = none
  }
}

// Makes a team of a solo again, as of the last barrier that opened before now, and then handles
// the events that it has had since. A barrier that opens just now is one of those, or else the
// threads would seem not to have run yet, and a tick would pass them by.
fn Scheduler.interrupt(edit self, solo: Solo, jobs: [Job], now: Micros, record: fn(Entry)) {
  place = solo.run_until(now - 1, record)
  var team = Team.new(Job { ..jobs[solo.job], barriers: place.barriers_left }, solo.cores)
  masks.each_core(solo.cores, core => {
    starts = place.time + if masks.has(place.woken, core) { @machine.switch } else { 0 }
    edit queue = @queues[core]
    (queue.job, queue.from, queue.starts) = (solo.job, place.time, starts)
    team.start(core, place.time, starts)
  })

  @earliest_event = min(@earliest_event, team.earliest_event())
  @teams[solo.job] = team
  @solo_cores &= ~solo.cores
  @busy |= solo.cores
  @awake.add(solo.cores)
  while @earliest_event <= now { @handle_events(@earliest_event, record) }
}

fn Scheduler.team(self, job: Size) -> read Team {
  @teams[job] else panic("a busy core's job hasn't finished")
}

fn Scheduler.cores_where(self, among: Mask, fits: fn(RunQueue) -> Bool) -> Mask {
  var found: Mask = 0
  masks.each_core(among, core => {
    if fits(@queues[core]) { found |= masks.only(core) }
  })

  found
}

// Adds threads that have just arrived or woken to the backs of their cores' queues.
fn Scheduler.enqueue(edit self, job: Size, cores: Mask) {
  @awake.add(cores)
  masks.each_core(cores, core => @queues[core].waiting.push_back(job))
}

// Sends the core's thread to the back of its queue, unless it has had no time to run yet.
fn Scheduler.end_turn(edit self, core: Core, now: Micros, record: fn(Entry)) {
  edit queue = @queues[core]
  if now <= queue.starts { return }
  record(:stint(queue.stint(core, now)))
  edit team = @teams[queue.job] else panic("a busy core's job hasn't finished")
  team.stop(core, now)

  // Its partners may now have to wait for long enough to sleep.
  @earliest_event = min(@earliest_event, team.earliest_sleep)
  queue.waiting.push_back(queue.job)
  @start_next(core, now)
}

// This runs at every tick, so it's inlined, as are `Team.start`, `Team.stop` and `Ledger.book`.
inline fn Scheduler.start_next(edit self, core: Core, now: Micros) {
  edit queue = @queues[core]
  while queue.waiting.pop_front() is some(job) {
    edit team = @teams[job] else continue
    (queue.job, queue.from, queue.starts) = (job, now, now + @machine.switch)
    team.start(core, now, queue.starts)
    @busy |= masks.only(core)
    @earliest_event = min(@earliest_event, team.earliest_event())
    return
  }
}

// Handles the finishes, sleeps and wake-ups that are due now, and moves `earliest_event` on. Only a
// job with a thread on a core can have any. No job's barrier depends on another job at the same
// moment, so the order of the jobs only matters to the threads that join a queue.
fn Scheduler.handle_events(edit self, now: Micros, record: fn(Entry)) {
  @earliest_event = not_due
  if @solo_cores != 0 { @finish_solos(now, record) }
  var unseen = @busy, woken = List<(Size, Mask)>()
  while unseen != 0 {
    job = @queues[unseen.trailing_zeros()].job
    edit team = @teams[job] else panic("a busy core's job hasn't finished")
    unseen &= ~team.running
    due = team.earliest_event()
    if due > now {
      @earliest_event = min(@earliest_event, due)
      continue
    }

    if team.finish_time() <= now {
      masks.each_core(team.running, core => record(:stint(@queues[core].stint(core, now))))
      @busy &= ~team.running
      @loads.vacate(team.cores)
      @awake.vacate(team.cores & ~team.asleep)
      @teams[job] = none
      continue
    }

    wakers = team.wake(now)
    if wakers != 0 { woken.push((job, wakers)) }
    sleepers = team.fall_asleep(now)
    masks.each_core(sleepers, core => {
      record(:stint(Stint { ..@queues[core].stint(core, now), ends_in_sleep: true }))
    })

    @busy &= ~sleepers
    @awake.vacate(sleepers)
    @earliest_event = min(@earliest_event, team.earliest_event())
  }

  woken.sort()
  for (job, cores) in woken {
    @enqueue(job, cores)
    @sleepy |= cores
  }
}

fn Scheduler.finish_solos(edit self, now: Micros, record: fn(Entry)) {
  while @solos.find_where(solo => solo.finish <= now) is some(at) {
    solo = @solos.swap_remove(at)
    _ = solo.run_until(now, record)
    @solo_cores &= ~solo.cores
    @loads.vacate(solo.cores)
  }

  for solo in @solos { @earliest_event = min(@earliest_event, solo.finish) }
}

// The job may have finished while this core was still switching to it.
inline fn RunQueue.stint(self, core: Core, until: Micros) -> Stint {
  Stint { job: @job, cores: masks.only(core), from: @from, starts: min(@starts, until), until }
}
