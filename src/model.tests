// A slow and obvious machine, for the schedulers to be compared with. It steps one microsecond at a
// time, uses no masks, and counts each of the four kinds of time by itself.
import random
import ./jobs { Job }
import ./ledger { Outcome }
import ./machine { Machine }

pub data World { machine: Machine, jobs: List<Job> }

// The times are tiny, so that arrivals, barriers and the ends of turns often coincide.
pub fn random_world(edit rng: random.Rng) -> World {
  cores = if rng.below(16) == 0 { 64 } else { rng.between(1, 8) }
  quantum = rng.between(1, 20)
  machine = Machine { cores, quantum, switch: rng.below(min(quantum, 5)) }
  last_arrival = [0, 30, 300][rng.below(3)]
  var jobs = List<Job>()
  for _ in 0..rng.between(1, if cores == 64 { 4 } else { 10 }) {
    widest = if rng.below(2) == 0 { cores } else { (cores + 1) / 2 }
    slowest = rng.between(1, if rng.below(4) == 0 { 25 } else { 4 })
    jobs.push(Job {
      name: "job",
      threads: rng.between(1, widest),
      arrival: rng.between(0, last_arrival),
      barriers: rng.between(1, 10),
      fastest: rng.between(1, slowest),
      slowest,
    })
  }

  World { machine, jobs }
}

// A few jobs that each pass hundreds of barriers, in many turns that hold many of them.
pub fn long_world(edit rng: random.Rng) -> World {
  cores = rng.between(2, 12)
  machine = Machine { cores, quantum: rng.between(20, 80), switch: rng.below(12) }
  var jobs = List<Job>()
  for _ in 0..rng.between(2, 5) {
    slowest = rng.between(1, 5)
    jobs.push(Job {
      name: "job",
      threads: rng.between(1, cores),
      arrival: rng.between(0, 500),
      barriers: rng.between(100, 400),
      fastest: rng.between(1, slowest),
      slowest,
    })
  }

  World { machine, jobs }
}

// Dozens of jobs at once, on a machine of any size. Wide ones make many rows, and narrow ones fill
// their holes and let them merge.
pub fn crowded_world(edit rng: random.Rng) -> World {
  cores = if rng.below(4) == 0 { 64 } else { rng.between(2, 64) }
  machine = Machine { cores, quantum: rng.between(3, 8), switch: rng.below(3) }
  var jobs = List<Job>()
  for _ in 0..rng.between(50, 90) {
    widest = cores.ceil_div([1, 1, 2, 3][rng.below(4)])
    slowest = rng.between(1, 4)
    jobs.push(Job {
      name: "job",
      threads: rng.between(1, widest),
      arrival: rng.between(0, 100),
      barriers: rng.between(1, 12),
      fastest: rng.between(1, slowest),
      slowest,
    })
  }

  World { machine, jobs }
}

// Jobs that sleep, and mostly have their cores to themselves. Brief ones arrive at any point of
// their rounds, and a switch can be longer than a round's work.
pub fn quiet_world(edit rng: random.Rng) -> World {
  cores = rng.between(2, [4, 12, 64][rng.below(3)])
  quantum = rng.between(1, 20)
  machine = Machine { cores, quantum, switch: rng.below(quantum) }
  var jobs = List<Job>()
  for at in 0..rng.between(1, 10) {
    is_long = at == 0 or rng.below(8) == 0
    slowest = rng.between(1, 16)
    jobs.push(Job {
      name: "job",
      threads: rng.between(1, cores),
      arrival: if at == 0 { 0 } else { rng.below(600) },
      barriers: rng.between(1, if is_long { 100 } else { 2 }),
      fastest: rng.between(1, slowest),
      slowest,
      spin_limit: rng.below(slowest),
    })
  }

  World { machine, jobs }
}

// The sample in season.jobs with the default options, cut to a fiftieth of its length.
pub fn season_world() -> World {
  jobs = [
    (16, 0, 80, 1800, 2000),
    (10, 0, 240, 900, 1000),
    (6, 0, 60, 2000, 2000),
    (8, 40_000, 40, 4000, 5000),
    (4, 100_000, 400, 500, 500),
    (1, 100_000, 1, 240_000, 240_000),
  ].map(((threads, arrival, barriers, fastest, slowest)) => {
    Job { name: "job", threads, arrival, barriers, fastest, slowest }
  })

  World { machine: Machine { cores: 16, quantum: 10_000, switch: 100 }, jobs }
}

// Gives most of the jobs a spin limit. Some are just what the fastest thread waits for the slowest,
// or a microsecond less, and some take several turns to reach.
pub fn with_spin_limits(take world: World, edit rng: random.Rng) -> World {
  for edit job in world.jobs {
    job.spin_limit = match rng.below(6) {
      0 => none
      1 => 0
      2 => max(job.slowest - job.fastest - rng.below(2), 0)
      3 => rng.below(3 * world.machine.quantum)
      else => rng.below(2 * job.slowest)
    }
  }

  world
}

// `cores` has each thread's core, `done` what it has computed since the last barrier, and `spun`
// how long it has spun since then. `asleep` has the sleepers' cores.
pub data ModelJob {
  cores: List<Int> = [],
  done: List<Int> = [],
  spun: List<Int> = [],
  asleep: List<Int> = [],
  sleeps: Int = 0,
  passed: Int = 0,
  useful: Int = 0,
  spinning: Int = 0,
  finish: Int? = none,
}

pub data ModelCore { job: Int? = none, switch_left: Int = 0 }

pub data Model {
  world: World,
  now: Int = 0,
  jobs: List<ModelJob>,
  cores: List<ModelCore>,
  switching: Int = 0,
  idle: Int = 0,
}

pub fn Model.new(world: World) -> Model {
  Model {
    jobs: world.jobs.map(_ => ModelJob {}),
    cores: List.filled(world.machine.cores, ModelCore {}),
    world,
  }
}

pub fn Model.is_over(self) -> Bool { @jobs.all(job => job.finish is not none) }

// Returns the jobs that have arrived and have no cores yet, the earliest first.
pub fn Model.newcomers(self) -> List<Int> {
  List
    .filled_by(@jobs.size, job => job)
    .filter(job => @jobs[job].cores.is_empty() and @world.jobs[job].arrival <= @now)
    .sorted_by(job => @world.jobs[job].arrival)
}

// Gives the job the least loaded cores, apart from those that are taken.
pub fn Model.settle(edit self, job: Int, taken: [Int]) {
  threads = @world.jobs[job].threads
  by_load = List
    .filled_by(@cores.size, core => core)
    .filter(core => not taken.has(core))
    .sorted_by(core => @jobs.count(other => other.finish is none and other.cores.has(core)))
  @jobs[job].cores = by_load[..threads].sorted()
  @jobs[job].done = List.filled(threads, 0)
  @jobs[job].spun = List.filled(threads, 0)
}

pub fn Model.assign(edit self, core: Int, job: Int?) {
  if @cores[core].job != job {
    @cores[core] = ModelCore { job, switch_left: @world.machine.switch }
  }
}

pub fn work(job: Job, thread: Int) -> Int {
  if job.threads == 1 { return job.slowest }
  job.fastest + (job.slowest - job.fastest) * thread / (job.threads - 1)
}

pub fn Model.pass_a_microsecond(edit self) {
  for number, edit core in @cores {
    if core.job is none {
      @idle += 1
    } else if core.switch_left > 0 {
      core.switch_left -= 1
      @switching += 1
    } else if core.job is some(at) {
      edit job = @jobs[at]
      thread = job.cores.find(number) else panic("the job has no thread on this core")
      if job.done[thread] < work(@world.jobs[at], thread) {
        job.done[thread] += 1
        job.useful += 1
      } else {
        job.spun[thread] += 1
        job.spinning += 1
      }
    }
  }

  @now += 1
  for at, edit job in @jobs {
    given = @world.jobs[at]
    if job.cores.is_empty() or job.finish is not none { continue }
    if not (every thread, done in job.done { done == work(given, thread) }) { continue }
    job.done.fill(0)
    job.spun.fill(0)
    job.passed += 1
    if job.passed < given.barriers { continue }
    job.finish = @now
    for edit core in @cores {
      if core.job == at { core = ModelCore {} }
    }
  }
}

pub fn Model.expect_outcome(self, outcome: Outcome) {
  for at, job in @jobs {
    actual = outcome.jobs[at]
    expect job.finish == Int(actual.finish)
    expect (job.useful, job.spinning, job.sleeps) == (actual.useful, actual.spinning, actual.sleeps)
  }

  expect (@now, @switching, @idle) == (outcome.elapsed, outcome.switching, outcome.idle)
}
