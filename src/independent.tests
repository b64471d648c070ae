import random
import ./audit { audited, full_size_world }
import ./ledger { Ledger, Outcome }
import ./machine { OutOfTime, end_of_time }
import ./model { Model, World, crowded_world, long_world, random_world, season_world }

fn outcome_of(machine: Machine, jobs: [Job]) -> Outcome {
  var ledger = Ledger.new(machine.cores, jobs.size)
  simulate(machine, jobs, stint => ledger.book(stint))
  ledger.close(jobs)
}

fn job(threads: Int, arrival: Int, barriers: Int, work: Int) -> Job {
  Job { name: "job", threads, arrival, barriers, fastest: work, slowest: work }
}

// Core 0 ticks at 0, 10 and 20, and core 1 at 5, 15 and 25.
const two_cores = Machine { cores: 2, quantum: 10, switch: 0 }

test "a thread spins while its partner is off its core" {
  // The first job passes five barriers by 5, and then loses core 1 until 15. Its other thread
  // computes until 6, spins until 10, and is back at 20.
  outcome = outcome_of(two_cores, [job(2, 0, 8, 1), job(2, 0, 1, 10)])
  expect outcome.jobs.map(each => each.finish) == [22, 20]
  expect outcome.jobs.map(each => each.spinning) == [8, 0]
}

test "a job that has its cores to itself takes no more steps for being long" {
  outcome = outcome_of(two_cores, [job(2, 0, end_of_time, 1)])
  expect outcome.elapsed == end_of_time and outcome.spinning == 0
}

test "the clock can't be run past its end" {
  late = job(2, end_of_time - 100, 40, 2)
  expect outcome_of(two_cores, [late, late]) fails OutOfTime {}
  expect outcome_of(two_cores, [job(1, 1, end_of_time, 1)]) fails OutOfTime {}
}

// In the model, the front of each core's queue is the job that it's running.
fn modeled(world: World) -> Model {
  machine = world.machine
  var model = Model.new(world), queues = List.filled(machine.cores, List<Int>())
  var has_run = List.filled(machine.cores, false)
  while not model.is_over() {
    for newcomer in model.newcomers() {
      model.settle(newcomer, [])
      for core in model.jobs[newcomer].cores { queues[core].push(newcomer) }
    }

    for core, edit queue in queues {
      queue.retain(at => model.jobs[at].finish is none)
      is_tick = model.now % machine.quantum == machine.quantum * core / machine.cores
      if is_tick and model.cores[core].job is not none and has_run[core] {
        queue.push(queue.remove(0))
      }

      model.assign(core, queue.first())
      has_run[core] = model.cores[core].switch_left == 0
    }

    model.pass_a_microsecond()
  }

  model
}

fn expect_as_modeled(world: World) {
  modeled(world).expect_outcome(outcome_of(world.machine, world.jobs))
}

test "it agrees with the model" (seed: u32) {
  var rng = random.new(seed)
  expect_as_modeled(random_world(edit rng))
}

test "it agrees with the model over many barriers in each of many turns" (seed: u32) {
  var rng = random.new(seed)
  expect_as_modeled(long_world(edit rng))
}

test "it agrees with the model when dozens of jobs share a machine of any size" (seed: u32) {
  var rng = random.new(seed)
  expect_as_modeled(crowded_world(edit rng))
}

test "it agrees with the model on the sample, with turns of their real length" {
  set_time_limit(120s)
  expect_as_modeled(season_world())
}

test "at full size, the audit passes" (seed: u32) {
  var rng = random.new(seed), stints = List<Stint>()
  world = full_size_world(edit rng)
  simulate(world.machine, world.jobs, stint => stints.push(stint))
  audited(world, stints)
}
