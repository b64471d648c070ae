// Draws machines and jobs for the tests to run.
import random
import ./jobs { Job, parse_line }
import ./machine { Machine, end_of_time }

pub data World { machine: Machine, jobs: List<Job> }

const year = 365 * 24 * 3600 * 1_000_000

// A job whose threads all compute for the same time.
pub fn even_job(threads: Int, arrival: Int, barriers: Int, work: Int) -> Job {
  Job { name: "job", threads, arrival, barriers, fastest: work, slowest: work }
}

// The times are tiny, so that arrivals, barriers and the ends of turns often coincide.
pub fn random_world(edit rng: random.Rng) -> World {
  cores = if rng.below(16) == 0 { 64 } else { rng.between(1, 8) }
  quantum = rng.between(1, 20)
  machine = Machine { cores, quantum, switch: rng.below(min(quantum, 5)) }
  last_arrival = [0, 30, 300][rng.below(3)]
  var jobs = List<Job>()
  for _ in 0..rng.between(1, if cores == 64 { 4 } else { 10 }) {
    widest = if rng.below(2) == 0 { cores } else { (cores + 1) / 2 }
    slowest = rng.between(1, if rng.below(4) == 0 { 25 } else { 4 })
    jobs.push(Job {
      name: "job",
      threads: rng.between(1, widest),
      arrival: rng.between(0, last_arrival),
      barriers: rng.between(1, 10),
      fastest: rng.between(1, slowest),
      slowest,
    })
  }

  World { machine, jobs }
}

// A few jobs that each pass hundreds of barriers, in many turns that hold many of them.
pub fn long_world(edit rng: random.Rng) -> World {
  cores = rng.between(2, 12)
  machine = Machine { cores, quantum: rng.between(20, 80), switch: rng.below(12) }
  var jobs = List<Job>()
  for _ in 0..rng.between(2, 5) {
    slowest = rng.between(1, 5)
    jobs.push(Job {
      name: "job",
      threads: rng.between(1, cores),
      arrival: rng.between(0, 500),
      barriers: rng.between(100, 400),
      fastest: rng.between(1, slowest),
      slowest,
    })
  }

  World { machine, jobs }
}

// Dozens of jobs at once, on a machine of any size. Wide ones make many rows, and narrow ones fill
// their holes and let them merge.
pub fn crowded_world(edit rng: random.Rng) -> World {
  cores = if rng.below(4) == 0 { 64 } else { rng.between(2, 64) }
  machine = Machine { cores, quantum: rng.between(3, 8), switch: rng.below(3) }
  var jobs = List<Job>()
  for _ in 0..rng.between(50, 90) {
    widest = cores.ceil_div([1, 1, 2, 3][rng.below(4)])
    slowest = rng.between(1, 4)
    jobs.push(Job {
      name: "job",
      threads: rng.between(1, widest),
      arrival: rng.between(0, 100),
      barriers: rng.between(1, 12),
      fastest: rng.between(1, slowest),
      slowest,
    })
  }

  World { machine, jobs }
}

// Jobs that sleep, and mostly have their cores to themselves. Brief ones arrive at any point of
// their rounds, and a switch can be longer than a round's work.
pub fn quiet_world(edit rng: random.Rng) -> World {
  cores = rng.between(2, [4, 12, 64][rng.below(3)])
  quantum = rng.between(1, 20)
  machine = Machine { cores, quantum, switch: rng.below(quantum) }
  var jobs = List<Job>()
  for at in 0..rng.between(1, 10) {
    is_long = at == 0 or rng.below(8) == 0
    slowest = rng.between(1, 16)
    jobs.push(Job {
      name: "job",
      threads: rng.between(1, cores),
      arrival: if at == 0 { 0 } else { rng.below(600) },
      barriers: rng.between(1, if is_long { 100 } else { 2 }),
      fastest: rng.between(1, slowest),
      slowest,
      spin_limit: rng.below(slowest),
    })
  }

  World { machine, jobs }
}

// Jobs with thousands of barriers, over hundreds of turns. A turn lasts from milliseconds to hours,
// and the first job may not arrive for centuries. Even if every barrier took two whole rotations,
// the run would last under 120 years, so it ends before the clock does.
pub fn full_size_world(edit rng: random.Rng) -> World {
  cores = rng.between(1, 64)
  unit = [1, 1, 1000, 1_000_000][rng.below(4)]
  quantum = rng.between(5000 * unit, 50_000 * unit)
  opening = [0, 800 * year][rng.below(2)]
  var jobs = List<Job>()
  for _ in 0..rng.between(2, 12) {
    slowest = rng.between(100 * unit, 2000 * unit)
    jobs.push(Job {
      name: "job",
      threads: rng.between(1, cores),
      arrival: opening + rng.below(50 * quantum),
      barriers: rng.between(500, 3000),
      fastest: if rng.below(3) == 0 { slowest } else { rng.between(1, slowest) },
      slowest,
    })
  }

  World { machine: Machine { cores, quantum, switch: rng.below(quantum / 10) }, jobs }
}

// Jobs that need all the time that the cores have, and of which one needs the clock's last moment.
// A turn is a century, so that they're quick to simulate.
pub fn brimming_world(edit rng: random.Rng) -> World {
  cores = rng.between(1, 64)
  var jobs = List<Job>(), left = cores * end_of_time
  while left > 0 {
    threads = rng.between(1, min(cores, left))
    most = min(left / threads, end_of_time)
    barriers = rng.between(1, min(most, 1000))
    slowest = rng.between(max(most / barriers / 2, 1), most / barriers)
    fastest = rng.between(1, slowest)
    jobs.push(Job { name: "job", threads, arrival: 0, barriers, fastest, slowest })
    left -= threads * barriers * slowest
  }

  edit late = jobs[rng.below(jobs.size)]
  late.arrival = end_of_time - late.barriers * late.slowest
  World { machine: Machine { cores, quantum: end_of_time / 10, switch: 0 }, jobs }
}

// The sample morning, which README.md runs.
pub const season: Str = embed "../season.jobs"

// The sample with the default options, cut to a fiftieth of its length.
pub fn season_world() -> World {
  var jobs = List<Job>()
  for line in season.lines() {
    job = parse_line(line, 16, none) else continue
    arrival = job.arrival / 50
    jobs.push(
      if job.barriers >= 50 {
        Job { ..job, arrival, barriers: job.barriers / 50 }
      } else {
        Job { ..job, arrival, fastest: job.fastest / 50, slowest: job.slowest / 50 }
      }
    )
  }

  World { machine: Machine { cores: 16, quantum: 10_000, switch: 100 }, jobs }
}

// Gives most of the jobs a spin limit. Some are just what the fastest thread waits for the slowest,
// or a microsecond less, and some take several turns to reach.
pub fn with_spin_limits(take world: World, edit rng: random.Rng) -> World {
  for edit job in world.jobs {
    job.spin_limit = match rng.below(6) {
      0 => none
      1 => 0
      2 => max(job.slowest - job.fastest - rng.below(2), 0)
      3 => rng.below(3 * world.machine.quantum)
      else => rng.below(2 * job.slowest)
    }
  }

  world
}

pub fn postponed(world: World, delay: Int) -> World {
  World {
    ..world,
    jobs: world.jobs.map(job => Job { ..job, arrival: min(job.arrival + delay, end_of_time) }),
  }
}
