// Simulates independent scheduling, in which each core takes turns among its own threads and knows
// nothing of the others. A thread that waits at a barrier spins, and so keeps its core.
import ./jobs { Job, in_arrival_order }
import ./ledger { Stint }
import ./machine { Machine, Micros, on_the_clock }
import ./masks { Core, Loads, Mask }
import ./team { Team, not_due }
import ./timers { Timers }

// A core runs `job` if it's busy. Jobs that have finished are dropped from `waiting` when they
// reach its front.
type RunQueue { job: Size = 0, from: Micros = 0, starts: Int = 0, waiting: Deque<Size> = Deque() }

type Scheduler {
  machine: Machine,
  queues: List<RunQueue>,
  teams: List<Team?>,  // by job, from when it arrives until it finishes
  loads: Loads,
  busy: Mask = 0,

  // No job finishes before this. It can be too early, if a thread has been stopped since it was
  // set.
  earliest_finish: Int = not_due,
}

// Passes each stretch that a thread has on its core to `record`, as it ends. Of the things that
// happen at one time, finishes come first, then arrivals, and then the timers' ticks.
pub fn simulate(machine: Machine, jobs: [Job], record: fn(Stint)) {
  var scheduler = Scheduler {
    machine,
    queues: List.filled_by(machine.cores, _ => RunQueue {}),
    teams: List.filled_by(jobs.size, _ => none),
    loads: Loads.new(),
  }

  var timers = Timers.new(machine), arrivals = Deque.of(in_arrival_order(jobs))
  while scheduler.busy != 0 or not arrivals.is_empty() {
    next_arrival = if arrivals.first() is some(job) { Int(jobs[job].arrival) } else { not_due }

    // A tick changes nothing on a core that has only one thread.
    crowded = scheduler.loads.crowded()
    while crowded != 0 {
      tick = timers.next(crowded)
      if tick.time >= min(next_arrival, scheduler.earliest_finish) { break }
      timers.pass(tick)
      scheduler.end_turn(tick.core, on_the_clock(tick.time), record)
    }

    now = on_the_clock(min(next_arrival, scheduler.earliest_finish))
    timers.skip_to(now)
    scheduler.retire_finished(now, record)
    while arrivals.first() is some(job) and jobs[job].arrival == now {
      scheduler.admit(job, jobs[job])
      arrivals.pop_front()
    }

    masks.each_core(scheduler.idle_cores(), core => scheduler.start_next(core, now))
  }
}

fn Scheduler.idle_cores(self) -> Mask { masks.first(@machine.cores) & ~@busy }

fn Scheduler.admit(edit self, number: Size, job: Job) {
  cores = @loads.occupy(masks.first(@machine.cores), job.threads)
  @teams[number] = Team.new(job, cores)
  masks.each_core(cores, core => @queues[core].waiting.push_back(number))
}

// Sends the core's thread to the back of its queue, unless it has had no time to run yet.
fn Scheduler.end_turn(edit self, core: Core, now: Micros, record: fn(Stint)) {
  edit queue = @queues[core]
  if now <= queue.starts { return }
  record(queue.stint(core, now))
  edit team = @teams[queue.job] else panic("a busy core's job hasn't finished")
  team.stop(core, now)
  queue.waiting.push_back(queue.job)
  @start_next(core, now)
}

fn Scheduler.start_next(edit self, core: Core, now: Micros) {
  edit queue = @queues[core]
  while queue.waiting.pop_front() is some(job) {
    edit team = @teams[job] else continue
    (queue.job, queue.from, queue.starts) = (job, now, now + @machine.switch)
    team.start(core, now, queue.starts)
    @busy |= masks.only(core)
    @earliest_finish = min(@earliest_finish, team.finish_time())
    return
  }
}

// Frees the cores of the jobs that finish now, and makes `earliest_finish` exact again. Only a job
// with a thread on a core can finish.
fn Scheduler.retire_finished(edit self, now: Micros, record: fn(Stint)) {
  @earliest_finish = not_due
  var unseen = @busy
  while unseen != 0 {
    job = @queues[unseen.trailing_zeros()].job
    team = @teams[job] else panic("a busy core's job hasn't finished")
    unseen &= ~team.running
    finish = team.finish_time()
    if finish > now {
      @earliest_finish = min(@earliest_finish, finish)
      continue
    }

    masks.each_core(team.running, core => record(@queues[core].stint(core, now)))
    @busy &= ~team.running
    @loads.vacate(team.cores)
    @teams[job] = none
  }
}

// The job may have finished while this core was still switching to it.
inline fn RunQueue.stint(self, core: Core, until: Micros) -> Stint {
  Stint { job: @job, cores: masks.only(core), from: @from, starts: min(@starts, until), until }
}
