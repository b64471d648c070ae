import random
import ./audit { audit_accounts }
import ./machine { OutOfTime, end_of_time }
import ./main { gang_outcome_of }
import ./model { Model }
import ./worlds {
  World, crowded_world, even_job, full_size_world, long_world, random_world, season_world,
  with_spin_limits,
}

// A job with one barrier, whose fastest thread has next to nothing to do.
fn uneven(threads: Int, arrival: Int, slowest: Int) -> Job {
  Job { ..even_job(threads, arrival, 1, slowest), fastest: 1 }
}

// Writes each stint as JOB:FROM-STARTS-UNTIL, on four cores that take 1 of every 10 to switch.
fn schedule(jobs: [Job]) -> Text {
  var stints = List<Text>()
  simulate(
    Machine { cores: 4, quantum: 10, switch: 1 },
    jobs,
    (_, _) => {},
    stint => {
      stints.push("{stint.job}:{stint.from}-{stint.starts}-{stint.until}")
    },
  )

  stints.join(" ")
}

test "a job that has the machine to itself is switched in once" {
  expect schedule([uneven(4, 7, 25)]) == "0:7-8-17 0:17-17-27 0:27-27-33"
}

test "rows alternate, and a turn ends early when its jobs have all finished" {
  expect schedule([uneven(4, 0, 12), uneven(4, 0, 12)])
    == "0:0-1-10 1:10-11-20 0:20-21-24 1:24-25-28"
}

test "a job that fills a hole carries on without a switch" {
  expect schedule([uneven(3, 0, 18), uneven(1, 0, 25), uneven(3, 0, 9)])
    == "0:0-1-10 1:0-1-10 2:10-11-20 1:10-10-20 0:20-21-30 1:20-20-26"
}

test "a job that arrives during a turn waits for its end, but one on an idle machine doesn't" {
  expect schedule([uneven(1, 50, 2), uneven(2, 0, 12), uneven(2, 3, 4)])
    == "1:0-1-10 1:10-10-13 2:10-11-15 0:50-51-53"
}

test "the clock can be run to its end, but not past it" {
  last = end_of_time - 6
  expect schedule([uneven(1, last, 5)]) == "0:{last}-{last + 1}-{end_of_time}"
  expect schedule([uneven(1, last, 6)]) fails OutOfTime {}
}

// In the model, a row is a list of jobs.
fn cores_of(model: Model, row: [Int]) -> List<Int> { row.flat_map(at => model.jobs[at].cores) }

fn clash(model: Model, a: [Int], b: [Int]) -> Bool {
  taken = cores_of(model, a)
  cores_of(model, b).any(core => taken.has(core))
}

fn merge_a_pair(model: Model, edit rows: List<List<Int>>) -> Bool {
  for first in 0..rows.size {
    for second in first + 1..rows.size {
      if clash(model, rows[first], rows[second]) { continue }
      moved = rows.remove(second)
      rows[first].append(moved)
      return true
    }
  }

  false
}

fn modeled(world: World) -> Model {
  var model = Model.new(world), rows = List<List<Int>>()
  while not model.is_over() {
    for newcomer in model.newcomers() {
      room = world.machine.cores - world.jobs[newcomer].threads
      rows.push([])
      best = List
        .filled_by(rows.size, at => (-cores_of(model, rows[at]).size, at))
        .filter(((minus_used, _)) => -minus_used <= room)
        .sorted()[0].1
      model.settle(newcomer, cores_of(model, rows[best]))
      rows[best].push(newcomer)
      rows.retain(row => not row.is_empty())
    }

    if rows.is_empty() {
      model.pass_a_microsecond()
      continue
    }

    var turn = List<Int>()
    for at in rows.join([]) {
      if not clash(model, turn, [at]) { turn.push(at) }
    }

    for core in 0..world.machine.cores {
      owner = turn.filter(at => model.jobs[at].cores.has(core)).first()
      model.assign(core, owner)
    }

    for _ in 0..world.machine.quantum {
      if turn.any(at => model.jobs[at].finish is none) { model.pass_a_microsecond() }
    }

    rows.push(rows.remove(0))
    for finished in turn.filter(at => model.jobs[at].finish is not none) {
      for edit row in rows { row.retain(at => at != finished) }
      rows.retain(row => not row.is_empty())
      while merge_a_pair(model, edit rows) {}
    }
  }

  model
}

fn expect_as_modeled(world: World) { modeled(world).expect_outcome(gang_outcome_of(world)) }

test "it agrees with the model" (seed: u32) {
  var rng = random.new(seed)
  expect_as_modeled(random_world(edit rng))
}

test "it agrees with the model over many barriers in each of many turns" (seed: u32) {
  var rng = random.new(seed)
  expect_as_modeled(long_world(edit rng))
}

test "it agrees with the model when dozens of jobs share a machine of any size" (seed: u32) {
  var rng = random.new(seed)
  expect_as_modeled(crowded_world(edit rng))
}

test "it agrees with the model on the sample, with turns of their real length" {
  set_time_limit(120s)
  expect_as_modeled(season_world())
}

test "at full size, the audit passes, and nobody spins for an absent partner" (seed: u32) {
  var rng = random.new(seed), stints = List<Stint>()
  world = full_size_world(edit rng)
  simulate(world.machine, world.jobs, (_, _) => {}, stint => stints.push(stint))
  outcome = audit_accounts(world, stints)

  // A job spins just as much as it would with the machine to itself, in one endless turn.
  for at, given in world.jobs {
    alone = World { machine: Machine { ..world.machine, quantum: end_of_time }, jobs: [given] }
    expect outcome.jobs[at].spinning == gang_outcome_of(alone).times.spinning
    expect given.fastest < given.slowest or outcome.jobs[at].spinning == 0
  }
}

test "spin limits change nothing" (seed: u32) {
  var rng = random.new(seed)
  world = random_world(edit rng)
  expect gang_outcome_of(with_spin_limits(world, edit rng)) == gang_outcome_of(world)
}

test "a crowded world has a deep matrix" {
  var rng = random.new(each(1, 2, 3)), deepest = 0
  world = crowded_world(edit rng)
  simulate(
    world.machine,
    world.jobs,
    (_, matrix) => { deepest = max(deepest, matrix.rows.size) },
    _ => {},
  )
  expect deepest >= 15
}

// The time that a turn began, and the jobs of each row in the line.
data SeenTurn { from: Int, line: List<List<Size>> }

// From its arrival to its finish, a job is in the line, and moves up at every turn until it's
// first. It then runs, with all its threads.
fn expect_fair_turns(world: World) {
  var turns = List<SeenTurn>(), stints = List<Stint>()
  simulate(
    world.machine,
    world.jobs,
    (from, matrix) => {
      turns.push(SeenTurn { from, line: matrix.rows.map(row => row.gangs.map(gang => gang.job)) })
    },
    stint => stints.push(stint),
  )

  for at, given in world.jobs {
    own = stints.filter(stint => stint.job == at)
    expect own.all(
      stint => stint.cores.count_ones() == given.threads and stint.from >= given.arrival
    )
    finish = own[own.size - 1].until
    var last_place = 0
    for turn in turns.filter(turn => given.arrival <= turn.from < finish) {
      place = turn.line.find_where(row => row.has(at)) else panic("the job has no row")
      expect last_place == 0 or place < last_place
      expect place > 0 or own.any(stint => stint.from == turn.from)
      last_place = place
    }
  }
}

test "every job gets its turn in each rotation" (seed: u32) {
  var rng = random.new(seed)
  expect_fair_turns(random_world(edit rng))
  expect_fair_turns(crowded_world(edit rng))
}

test "a job that merges into an earlier row has an extra turn, at nobody's cost" {
  var rng = random.new(1494163107)
  expect_fair_turns(random_world(edit rng))
}
