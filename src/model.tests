// A slow and obvious machine, for the schedulers to be compared with. It steps one microsecond at a
// time, uses no masks, and counts each of the four kinds of time by itself.
import ./jobs { Job }
import ./ledger { Outcome }
import ./worlds { World }

// `cores` has each thread's core, `done` what it has computed since the last barrier, and `spun`
// how long it has spun since then. `asleep` has the sleepers' cores.
pub data ModelJob {
  cores: List<Int> = [],
  done: List<Int> = [],
  spun: List<Int> = [],
  asleep: List<Int> = [],
  sleeps: Int = 0,
  passed: Int = 0,
  useful: Int = 0,
  spinning: Int = 0,
  finish: Int? = none,
}

pub data ModelCore { job: Int? = none, switch_left: Int = 0 }

pub data Model {
  world: World,
  now: Int = 0,
  jobs: List<ModelJob>,
  cores: List<ModelCore>,
  switching: Int = 0,
  idle: Int = 0,
}

pub fn Model.new(world: World) -> Model {
  Model {
    jobs: world.jobs.map(_ => ModelJob {}),
    cores: List.filled(world.machine.cores, ModelCore {}),
    world,
  }
}

pub fn Model.is_over(self) -> Bool { @jobs.all(job => job.finish is not none) }

// Returns the jobs that have arrived and have no cores yet, the earliest first.
pub fn Model.newcomers(self) -> List<Int> {
  List
    .filled_by(@jobs.size, job => job)
    .filter(job => @jobs[job].cores.is_empty() and @world.jobs[job].arrival <= @now)
    .sorted_by(job => @world.jobs[job].arrival)
}

// Gives the job the least loaded cores, apart from those that are taken.
pub fn Model.settle(edit self, job: Int, taken: [Int]) {
  threads = @world.jobs[job].threads
  by_load = List
    .filled_by(@cores.size, core => core)
    .filter(core => not taken.has(core))
    .sorted_by(core => @jobs.count(other => other.finish is none and other.cores.has(core)))
  @jobs[job].cores = by_load[..threads].sorted()
  @jobs[job].done = List.filled(threads, 0)
  @jobs[job].spun = List.filled(threads, 0)
}

pub fn Model.assign(edit self, core: Int, job: Int?) {
  if @cores[core].job != job {
    @cores[core] = ModelCore { job, switch_left: @world.machine.switch }
  }
}

pub fn work(job: Job, thread: Int) -> Int {
  if job.threads == 1 { return job.slowest }
  job.fastest + (job.slowest - job.fastest) * thread / (job.threads - 1)
}

pub fn Model.pass_a_microsecond(edit self) {
  for number, edit core in @cores {
    if core.job is none {
      @idle += 1
    } else if core.switch_left > 0 {
      core.switch_left -= 1
      @switching += 1
    } else if core.job is some(at) {
      edit job = @jobs[at]
      thread = job.cores.find(number) else panic("the job has no thread on this core")
      if job.done[thread] < work(@world.jobs[at], thread) {
        job.done[thread] += 1
        job.useful += 1
      } else {
        job.spun[thread] += 1
        job.spinning += 1
      }
    }
  }

  @now += 1
  for at, edit job in @jobs {
    given = @world.jobs[at]
    if job.cores.is_empty() or job.finish is not none { continue }
    if not (every thread, done in job.done { done == work(given, thread) }) { continue }
    job.done.fill(0)
    job.spun.fill(0)
    job.passed += 1
    if job.passed < given.barriers { continue }
    job.finish = @now
    for edit core in @cores {
      if core.job == at { core = ModelCore {} }
    }
  }
}

pub fn Model.expect_outcome(self, outcome: Outcome) {
  for at, job in @jobs {
    actual = outcome.jobs[at]
    expect job.finish == Int(actual.finish)
    expect (job.useful, job.spinning, job.sleeps) == (actual.useful, actual.spinning, actual.sleeps)
  }

  expect (@now, @switching, @idle) == (outcome.elapsed, outcome.times.switching, outcome.times.idle)
}
