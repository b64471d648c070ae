// Simulates independent scheduling, in which each core takes turns among its own threads and knows
// nothing of the others. A thread that waits at a barrier spins, and so keeps its core, until it
// reaches its job's spin limit. Then it sleeps until the barrier opens.
import ./jobs { Job, in_arrival_order }
import ./ledger { Stint }
import ./machine { Machine, Micros, on_the_clock }
import ./masks { Core, Loads, Mask }
import ./team { Team, not_due }
import ./timers { Timers }

// A core runs `job` if it's busy. Jobs that have finished are dropped from `waiting` when they
// reach its front.
type RunQueue { job: Size = 0, from: Micros = 0, starts: Int = 0, waiting: Deque<Size> = Deque() }

type Scheduler {
  machine: Machine,
  queues: List<RunQueue>,
  teams: List<Team?>,  // by job, from when it arrives until it finishes
  loads: Loads,
  awake: Loads,  // the same, without the sleepers
  busy: Mask = 0,

  // No job finishes before this, and no thread sleeps or wakes. It can be too early.
  earliest_event: Int = not_due,
}

// Passes each stretch that a thread has on its core to `record`, as it ends. Of the things that
// happen at one time, barriers and finishes come first, then sleeps, then wake-ups, then arrivals,
// and then the timers' ticks.
pub fn simulate(machine: Machine, jobs: [Job], record: fn(Stint)) {
  var scheduler = Scheduler {
    machine,
    queues: List.filled_by(machine.cores, _ => RunQueue {}),
    teams: List.filled_by(jobs.size, _ => none),
    loads: Loads.new(),
    awake: Loads.new(),
  }

  var timers = Timers.new(machine), arrivals = Deque.of(in_arrival_order(jobs))
  while scheduler.busy != 0 or not arrivals.is_empty() {
    next_arrival = if arrivals.first() is some(job) { Int(jobs[job].arrival) } else { not_due }

    // A tick changes nothing on a core that has only one thread awake.
    crowded = scheduler.awake.crowded()
    while crowded != 0 {
      tick = timers.next(crowded)
      if tick.time >= min(next_arrival, scheduler.earliest_event) { break }
      timers.pass(tick)
      scheduler.end_turn(tick.core, on_the_clock(tick.time), record)
    }

    now = on_the_clock(min(next_arrival, scheduler.earliest_event))
    timers.skip_to(now)
    scheduler.handle_events(now, record)
    while arrivals.first() is some(job) and jobs[job].arrival == now {
      scheduler.admit(job, jobs[job])
      arrivals.pop_front()
    }

    masks.each_core(scheduler.idle_cores(), core => scheduler.start_next(core, now))
  }
}

fn Scheduler.idle_cores(self) -> Mask { masks.first(@machine.cores) & ~@busy }

fn Scheduler.admit(edit self, number: Size, job: Job) {
  cores = @loads.occupy(masks.first(@machine.cores), job.threads)
  @teams[number] = Team.new(job, cores)
  @enqueue(number, cores)
}

// Adds threads that have just arrived or woken to the backs of their cores' queues.
fn Scheduler.enqueue(edit self, job: Size, cores: Mask) {
  @awake.add(cores)
  masks.each_core(cores, core => @queues[core].waiting.push_back(job))
}

// Sends the core's thread to the back of its queue, unless it has had no time to run yet.
fn Scheduler.end_turn(edit self, core: Core, now: Micros, record: fn(Stint)) {
  edit queue = @queues[core]
  if now <= queue.starts { return }
  record(queue.stint(core, now))
  edit team = @teams[queue.job] else panic("a busy core's job hasn't finished")
  team.stop(core, now)

  // Its partners may now have to wait for long enough to sleep.
  @earliest_event = min(@earliest_event, team.earliest_sleep)
  queue.waiting.push_back(queue.job)
  @start_next(core, now)
}

// This runs at every tick, so it's inlined, as are `Team.start`, `Team.stop` and `Ledger.book`.
inline fn Scheduler.start_next(edit self, core: Core, now: Micros) {
  edit queue = @queues[core]
  while queue.waiting.pop_front() is some(job) {
    edit team = @teams[job] else continue
    (queue.job, queue.from, queue.starts) = (job, now, now + @machine.switch)
    team.start(core, now, queue.starts)
    @busy |= masks.only(core)
    @earliest_event = min(@earliest_event, team.earliest_event())
    return
  }
}

// Handles the finishes, sleeps and wake-ups that are due now, and moves `earliest_event` on. Only a
// job with a thread on a core can have any. No job's barrier depends on another job at the same
// moment, so the order of the jobs only matters to the threads that join a queue.
fn Scheduler.handle_events(edit self, now: Micros, record: fn(Stint)) {
  @earliest_event = not_due
  var unseen = @busy, woken = List<(Size, Mask)>()
  while unseen != 0 {
    job = @queues[unseen.trailing_zeros()].job
    edit team = @teams[job] else panic("a busy core's job hasn't finished")
    unseen &= ~team.running
    due = team.earliest_event()
    if due > now {
      @earliest_event = min(@earliest_event, due)
      continue
    }

    if team.finish_time() <= now {
      masks.each_core(team.running, core => record(@queues[core].stint(core, now)))
      @busy &= ~team.running
      @loads.vacate(team.cores)
      @awake.vacate(team.cores & ~team.asleep)
      @teams[job] = none
      continue
    }

    wakers = team.wake(now)
    if wakers != 0 { woken.push((job, wakers)) }
    sleepers = team.fall_asleep(now)
    masks.each_core(sleepers, core => {
      record(Stint { ..@queues[core].stint(core, now), ends_in_sleep: true })
    })

    @busy &= ~sleepers
    @awake.vacate(sleepers)
    @earliest_event = min(@earliest_event, team.earliest_event())
  }

  woken.sort()
  for (job, cores) in woken { @enqueue(job, cores) }
}

// The job may have finished while this core was still switching to it.
inline fn RunQueue.stint(self, core: Core, until: Micros) -> Stint {
  Stint { job: @job, cores: masks.only(core), from: @from, starts: min(@starts, until), until }
}
