import random
import ./audit { audit_accounts, audit_sleeps }
import ./ledger { Outcome }
import ./machine { OutOfTime, end_of_time }
import ./main { independent_outcome_of }
import ./model { Model, work }
import ./worlds {
  World, crowded_world, even_job, full_size_world, long_world, quiet_world, random_world,
  season_world, with_spin_limits,
}

// Returns every stint of a run, with each cycle written out in full.
fn stints_of(machine: Machine, jobs: [Job]) -> List<Stint> {
  var stints = List<Stint>()
  simulate(machine, jobs, entry => match entry {
    :stint(stint) => stints.push(stint)
    :cycle(cycle) => for lap in 0..cycle.laps {
      for stint in cycle.stints { stints.push(stint.delayed(lap * cycle.period)) }
    }
  })

  stints
}

// Core 0 ticks at 0, 10 and 20, and core 1 at 5, 15 and 25.
const two_cores = Machine { cores: 2, quantum: 10, switch: 0 }

fn on_two_cores(jobs: [Job]) -> Outcome {
  independent_outcome_of(World { machine: two_cores, jobs })
}

test "a thread spins while its partner is off its core" {
  // The first job passes five barriers by 5, and then loses core 1 until 15. Its other thread
  // computes until 6, spins until 10, and is back at 20.
  outcome = on_two_cores([even_job(2, 0, 8, 1), even_job(2, 0, 1, 10)])
  expect outcome.jobs.map(each => each.finish) == [22, 20]
  expect outcome.jobs.map(each => each.spinning) == [8, 0]
}

test "a job that has its cores to itself takes no more steps for being long" {
  outcome = on_two_cores([even_job(2, 0, end_of_time, 1)])
  expect outcome.elapsed == end_of_time and outcome.times.spinning == 0
}

test "the clock can't be run past its end" {
  late = even_job(2, end_of_time - 100, 40, 2)
  expect on_two_cores([late, late]) fails OutOfTime {}
  expect on_two_cores([even_job(1, 1, end_of_time, 1)]) fails OutOfTime {}
}

// A job of two threads, which sleep as soon as they have to wait.
fn eager(barriers: Int, fastest: Int, slowest: Int) -> Job {
  Job { ..even_job(2, 0, barriers, slowest), fastest, spin_limit: 0 }
}

// Writes each of one core's stints as JOB:FROM-STARTS-UNTIL, with a z if it ends in sleep. The two
// cores tick as above, and take 1 to switch.
fn schedule(core: Core, jobs: [Job]) -> Text {
  var stints = List<Text>()
  for stint in stints_of(Machine { ..two_cores, switch: 1 }, jobs) {
    if not masks.has(stint.cores, core) { continue }
    ending = if stint.ends_in_sleep { "z" } else { "" }
    stints.push("{stint.job}:{stint.from}-{stint.starts}-{stint.until}{ending}")
  }

  stints.join(" ")
}

test "a sleeper pays for a switch on a core that stayed idle, and the last barrier wakes nobody" {
  expect schedule(0, [eager(2, 2, 7)]) == "0:0-1-3z 0:8-9-11z"
}

test "a thread that shares its core with a sleeper loses nothing to ticks, or to the wake-up" {
  expect schedule(0, [eager(2, 2, 32), even_job(1, 0, 1, 50)])
    == "0:0-1-3z 1:3-4-40 0:40-41-43z 1:43-44-58"
}

test "a sleeper wakes before a job arrives, and before a tick" {
  expect schedule(0, [eager(2, 2, 19), even_job(1, 0, 1, 18), even_job(2, 20, 1, 1)])
    .starts_with("0:0-1-3z 1:3-4-20 0:20-21-23z 2:23-24-")
}

test "a sleeper counts in its core's load" {
  // The first job's thread on core 0 is still at work at 7, and the second's on core 1 is asleep.
  jobs = [even_job(1, 0, 1, 8), eager(1, 2, 2), even_job(1, 7, 1, 1), even_job(1, 7, 1, 1)]
  expect schedule(1, jobs) == "1:0-1-3z 2:7-8-9"
}

test "threads that wake together join in the order of their lines, and not of their arrivals" {
  // The jobs' slow threads are on cores 1 and 2, and both get to their first barrier at 8.
  var order = List<(Int, Int)>()
  jobs = [Job { ..eager(2, 1, 7), arrival: 1 }, eager(2, 1, 8)]
  for stint in stints_of(Machine { cores: 3, quantum: 100, switch: 0 }, jobs) {
    if stint.cores == 1 { order.push((stint.job, stint.from)) }
  }

  expect order == [(1, 0), (0, 1), (0, 8), (1, 9)]
}

test "a job takes no more steps for a limit that it never reaches" {
  barriers = end_of_time / 10
  for (threads, fastest, limit) in [(2, 10, 0), (2, 3, 7), (2, 3, end_of_time), (1, 3, 0)] {
    given = Job { ..even_job(threads, 0, barriers, 10), fastest, spin_limit: limit }
    outcome = on_two_cores([given])
    expect outcome.elapsed == end_of_time and outcome.jobs[0].sleeps == 0
  }
}

test "a sleep takes no more steps for being long" {
  outcome = on_two_cores([eager(1, 1, end_of_time), even_job(1, 0, 1, end_of_time - 1)])
  expect outcome.elapsed == end_of_time and outcome.times.idle == 0
}

// The first job has a billion barriers or more. Others share its cores at the start, and one does
// again later. All the while, hundreds come and go on the cores that it leaves free.
test "a job that sleeps takes no more steps for being long, once its cores are its own" (
  seed: u32,
) {
  var rng = random.new(seed)
  World { machine: drawn, jobs: visitors } = random_world(edit rng)
  machine = Machine { ..drawn, cores: max(drawn.cores, 3), switch: rng.below(drawn.quantum) }
  threads = rng.between(2, machine.cores - 1)
  slowest = rng.between(1, 30)
  long = Job {
    ..even_job(threads, 0, rng.between(1_000_000_000, 1_000_000_000_000), slowest),
    fastest: rng.between(1, slowest),
    spin_limit: rng.below(slowest),
  }

  var jobs = [long, even_job(machine.cores, 1_000_000_000, 3, 5)] + visitors
  sharers = jobs.size
  for at in 1..=500 {
    jobs.push(Job { ..eager(3, 1, 9), threads: machine.cores - threads, arrival: at * 1_000_001 })
  }

  var steps_alone = 0
  simulate(machine, jobs, entry => {
    (number, steps) = match entry {
      :stint(stint) => (stint.job, 1)
      :cycle(cycle) => (cycle.stints[0].job, cycle.stints.size)
    }

    if number == 0 { steps_alone += steps } else if number < sharers { steps_alone = 0 }
    expect steps_alone <= 100 * threads
  })
}

// A thread is in its core's queue unless it's at a barrier and has spun there for its limit. The
// model has already opened the barriers that are due.
fn sleep_and_wake(edit model: Model, edit queues: [List<Int>]) {
  for at, edit state in model.jobs {
    given = model.world.jobs[at]
    if given.spin_limit is none or state.finish is not none { continue }
    for thread, core in state.cores {
      sleeps = state.done[thread] == work(given, thread) and given.spin_limit == state.spun[thread]
      if sleeps and not state.asleep.has(core) {
        state.asleep.push(core)
        state.sleeps += 1
        expect queues[core].remove(0) == at
        model.cores[core].job = none
      } else if not sleeps and state.asleep.has(core) {
        state.asleep.retain(other => other != core)
        queues[core].push(at)
      }
    }
  }
}

// In the model, the front of each core's queue is the job that it's running.
fn modeled(world: World) -> Model {
  machine = world.machine
  var model = Model.new(world), queues = List.filled(machine.cores, List<Int>())
  var has_run = List.filled(machine.cores, false)
  while not model.is_over() {
    sleep_and_wake(edit model, edit queues)
    for newcomer in model.newcomers() {
      model.settle(newcomer, [])
      for core in model.jobs[newcomer].cores { queues[core].push(newcomer) }
    }

    for core, edit queue in queues {
      queue.retain(at => model.jobs[at].finish is none)
      is_tick = model.now % machine.quantum == machine.quantum * core / machine.cores
      if is_tick and model.cores[core].job is not none and has_run[core] {
        queue.push(queue.remove(0))
      }

      model.assign(core, queue.first())
      has_run[core] = model.cores[core].switch_left == 0
    }

    model.pass_a_microsecond()
  }

  model
}

fn expect_as_modeled(world: World) { modeled(world).expect_outcome(independent_outcome_of(world)) }

fn audit_accounts_and_sleeps(world: World) {
  stints = stints_of(world.machine, world.jobs)
  audit_accounts(world, stints)
  audit_sleeps(world, stints)
}

test "it agrees with the model" (seed: u32) {
  var rng = random.new(seed)
  expect_as_modeled(random_world(edit rng))
}

test "it agrees with the model over many barriers in each of many turns" (seed: u32) {
  var rng = random.new(seed)
  expect_as_modeled(long_world(edit rng))
}

test "it agrees with the model when dozens of jobs share a machine of any size" (seed: u32) {
  var rng = random.new(seed)
  expect_as_modeled(crowded_world(edit rng))
}

test "it agrees with the model on the sample, with turns of their real length" {
  set_time_limit(120s)
  expect_as_modeled(season_world())
}

test "it agrees with the model when threads sleep" (seed: u32) {
  var rng = random.new(seed)
  for _ in 0..10 {
    world = random_world(edit rng)
    expect_as_modeled(with_spin_limits(world, edit rng))
  }
}

test "it agrees with the model when threads sleep at some of many barriers" (seed: u32) {
  var rng = random.new(seed)
  world = long_world(edit rng)
  expect_as_modeled(with_spin_limits(world, edit rng))
}

test "it agrees with the model when the threads of dozens of jobs sleep" (seed: u32) {
  var rng = random.new(seed)
  world = crowded_world(edit rng)
  expect_as_modeled(with_spin_limits(world, edit rng))
}

test "it agrees with the model when sleepers have their cores to themselves for a while" (
  seed: u32,
) {
  var rng = random.new(seed)
  for _ in 0..3 {
    world = quiet_world(edit rng)
    expect_as_modeled(world)
    audit_accounts_and_sleeps(world)
  }
}

test "a job may arrive at any moment of another's rounds" {
  for switch in [0, 1, 4, 9] {
    for arrival in 0..120 {
      long = Job { ..even_job(3, 0, 12, 7), fastest: 1, spin_limit: 2 }
      jobs = [long, even_job(1 + arrival % 3, arrival, 1, 3)]
      expect_as_modeled(World { machine: Machine { cores: 3, quantum: 10, switch }, jobs })
    }
  }
}

test "a job whose sleeps take it past the clock is refused" {
  machine = Machine { ..two_cores, switch: 9 }
  world = World { machine, jobs: [eager(end_of_time / 3, 1, 2)] }
  expect independent_outcome_of(world) fails OutOfTime {}
}

test "at full size, the audit passes" (seed: u32) {
  var rng = random.new(seed)
  world = full_size_world(edit rng)
  audit_accounts(world, stints_of(world.machine, world.jobs))
}

test "threads sleep just at their limit, and no wake-up is lost" (seed: u32) {
  var rng = random.new(seed)
  for world in [random_world(edit rng), long_world(edit rng), crowded_world(edit rng)] {
    audit_accounts_and_sleeps(with_spin_limits(world, edit rng))
  }
}

// Every sleep ends a stint, so these jobs have a tenth as many barriers as usual.
test "threads sleep and wake by the rules when their times are of full size" (seed: u32) {
  var rng = random.new(seed), world = full_size_world(edit rng)
  for edit job in world.jobs { job.barriers /= 10 }
  audit_accounts_and_sleeps(with_spin_limits(world, edit rng))
}

test "a limit that's never reached changes nothing" (seed: u32) {
  var rng = random.new(seed)
  world = full_size_world(edit rng)
  patient = world.jobs.map(given => Job { ..given, spin_limit: end_of_time })
  expect independent_outcome_of(World { ..world, jobs: patient }) == independent_outcome_of(world)
}
