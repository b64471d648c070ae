// Simulates gang scheduling, a turn at a time.
//
// A gang's threads always run together, so the slowest is never kept waiting. The job's progress is
// then just how long it has run, however many barriers it has passed.
import ./history { Turn }
import ./jobs { Job, in_arrival_order }
import ./ledger { Stint }
import ./machine { Machine, Micros, end_of_time, on_the_clock }
import ./masks
import ./matrix {
  Matrix, adds_nobody, has_job, is_in_line_by, moves_nobody_back, no_job_runs_twice,
}
import ./row { Gang, Row, clash_is_with_a_gang }

type Progress { left: Micros, stopped_at: Micros? = none }

// Passes the matrix to `watch` as each turn begins or the machine falls idle, and each job's part
// in a turn to `record`. The matrix only changes between turns. The result is the same turns, for
// proofs to read.
pub fn simulate<E>(
  machine: Machine,
  jobs: [Job],
  watch: fn(Micros, Matrix) fails E,
  record: fn(Stint),
) -> ignorable ProofOnly<List<Turn>> {
  claim if succeeds { has_recorded_turns(result) }
  claim if succeeds { history.is_fair(result) }
  claim if succeeds { history.gives_whole_turns(result, machine, jobs) }
  claim if succeeds { history.shares_no_core(result) }
  claim if succeeds { history.lines_up_every_job(result, jobs) }
  claim if succeeds { history.finishes_every_job(result, jobs) }
  claim if succeeds {
    every turn in result { history.fills_its_holes(turn) }
  }

  claim if succeeds {
    every turn in result {
      history.runs_jobs_whole(turn, machine, jobs) and history.fits_the_quantum(turn, machine)
    }
  }

  var matrix = Matrix.new(machine.cores), turn = Row.new(), now: Micros = 0
  var progress = jobs.map(job => Progress { left: job.time_alone() })
  var arrivals = Deque.of(in_arrival_order(jobs))
  spec var turns = List<Turn>()
  proof history.starts_right(machine, jobs, matrix.rows)  // An empty history breaks no rule.
  loop {
    // Each job is still to come, in the matrix, or finished.
    invariant matrix.all_cores == masks.first(machine.cores) and have_arrived(matrix, jobs, now)
    invariant are_to_come(arrivals, matrix, jobs) and is_none_lost(matrix, arrivals, progress)
    invariant is_progress_of(progress, turns, jobs)

    // The claims above hold of the turns so far.
    invariant has_recorded_turns(turns)
    invariant every past in turns { history.fills_its_holes(past) }  // No turn left easy room.
    invariant history.is_right_so_far(turns, machine, jobs, matrix.rows, now)
    decreases end_of_time - now

    spec waiting = matrix.rows
    admit(edit matrix, edit arrivals, jobs, now)
    prove is_none_lost(matrix, arrivals, progress)
    watch(now, matrix)
    if matrix.rows.is_empty() {
      prove waiting.size == 0 or waiting[0].gangs.has(waiting[0].gangs[0])
      proof history.ends_right(turns, machine, jobs, waiting, now)
      next = arrivals.first() else return proof_only(turns)
      now = jobs[next].arrival
      continue
    }

    (end, taken) = take_turn(machine, edit matrix, edit turn, now, edit progress, record)
    prove history.has_those_waiting(taken, turns, jobs)
    prove history.runs_jobs_whole(taken, machine, jobs)
    proof history.stays_right(turns, machine, jobs, waiting, now, taken, matrix.rows)
    spec turns = turns + [taken]
    now = end
  }
}

// Places the jobs that have arrived by now.
fn admit(edit matrix: Matrix, edit arrivals: Deque<Size>, jobs: [Job], now: Micros) {
  proved require are_to_come(arrivals, matrix, jobs), have_arrived(matrix, jobs, now)
  claim are_to_come(arrivals, matrix, jobs) and have_arrived(matrix, jobs, now)
  claim every job in arrivals { jobs[job].arrival > now }
  claim every job in 0..jobs.size {
    is_known(job, matrix, arrivals) == is_known(job, old matrix, old arrivals)
  }

  claim matrix.all_cores == old matrix.all_cores
  claim moves_nobody_back(old matrix.rows, matrix.rows)

  while arrivals.first() is some(job) and jobs[job].arrival <= now {
    invariant are_to_come(arrivals, matrix, jobs) and have_arrived(matrix, jobs, now)
    invariant every other in 0..jobs.size {
      is_known(other, matrix, arrivals) == is_known(other, old matrix, old arrivals)
    }

    // However many jobs arrive at once, none puts off another's turn.
    invariant moves_nobody_back(old matrix.rows, matrix.rows)

    matrix.place(job, jobs[job].threads)
    spec before = arrivals
    arrivals.pop_front()
    prove every at in 1..before.size { before[at] == arrivals[at - 1] }
  }
}

// Runs the first row and whoever fills its holes, and then moves the line on. Returns when the turn
// ends, and what happened in it.
fn take_turn(
  machine: Machine,
  edit matrix: Matrix,
  edit turn: Row,
  now: Micros,
  edit progress: [Progress],
  record: fn(Stint),
) -> (Micros, ProofOnly<Turn>) {
  proved require have_work_left(matrix, progress)
  claim if succeeds {
    result.1.from == now
      and result.1.until == result.0
      and identical(result.1.line, old matrix.rows)
  }

  claim if succeeds {
    history.fits_the_quantum(result.1, machine) and history.keeps_stints_apart(result.1)
  }

  claim if succeeds { history.moves_up(result.1, matrix.rows) }
  claim if succeeds {
    history.runs_from_the_line(result.1) and history.fills_its_holes(result.1)
  }

  claim if succeeds { has_recorded(result.1.stints) }
  claim if succeeds { has_run(result.1.stints, old progress, progress) }
  claim if succeeds { are_whole(result.1.stints, machine, progress) }
  claim if succeeds { keeps_the_unfinished(old matrix, matrix, progress) }
  claim if succeeds {
    every job, each in progress {
      has_job(old matrix.rows, job) or each.left == (old progress)[job].left
    }
  }

  matrix.line_up(edit turn)
  proof no_job_runs_twice(matrix, turn)
  prove matrix.rows[0].gangs.size > 0 and turn.gangs.has(matrix.rows[0].gangs[0])
  (end, stints) = run_turn(machine, turn, now, edit progress, record)
  spec taken = Turn { from: now, until: end, line: matrix.rows, stints }
  prove every row in taken.line {
    every gang in row.gangs {
      any other in turn.gangs { not masks.are_apart(gang.cores, other.cores) }
    }
  } by {
    clash_is_with_a_gang(turn, gang.cores)
  }

  prove history.fills_its_holes(taken) and history.runs_from_the_line(taken)
  matrix.rotate()
  retire_finished(edit matrix, turn, progress)
  prove adds_nobody(taken.line, matrix.rows)
  prove every row in taken.line {
    every gang in row.gangs {
      has_job(matrix.rows, gang.job) == (progress[gang.job].left > 0)
    }
  }

  (end, proof_only(taken))
}

fn retire_finished(edit matrix: Matrix, turn: Row, progress: [Progress]) {
  claim matrix.all_cores == old matrix.all_cores
  claim every at, row in old matrix.rows {
    every gang in row.gangs {
      turn.gangs.has(gang) and progress[gang.job].left == 0 or is_in_line_by(matrix.rows, gang, at)
    }
  }

  claim every gang in turn.gangs {
    progress[gang.job].left > 0 or not has_job(matrix.rows, gang.job)
  }

  claim adds_nobody(old matrix.rows, matrix.rows)

  for gang in turn.gangs {
    if progress[gang.job].left == 0 { matrix.remove(gang) }
  }
}

// Returns when the turn ends, which is early if all its jobs finish, and what it recorded.
fn run_turn(
  machine: Machine,
  turn: Row,
  from: Micros,
  edit progress: [Progress],
  record: fn(Stint),
) -> (Micros, ProofOnly<List<Stint>>) {
  proved require every gang in turn.gangs { gang.job < progress.size }
  claim if succeeds { has_recorded(result.1) }
  claim if succeeds { has_run(result.1, old progress, progress) }
  claim if succeeds { are_whole(result.1, machine, progress) }
  claim if succeeds {
    every job, each in progress {
      each.left == (old progress)[job].left or any gang in turn.gangs { gang.job == job }
    }
  }

  claim if succeeds and turn.gangs.size > 0 and (old progress)[turn.gangs[0].job].left > 0 {
    from < result.0
  }

  claim if succeeds {
    every gang in turn.gangs { history.runs(result.1, gang) }
  }

  claim if succeeds {
    from <= result.0 <= from + machine.quantum
      and are_stints_of(result.1, turn.gangs, from, result.0)
  }

  var end = from
  spec var stints = List<Stint>()
  for gang in turn.gangs {
    edit job = progress[gang.job]

    // A job that ran in the last turn too is still on its cores.
    starts = if job.stopped_at == from { from } else { on_the_clock(from + machine.switch) }
    until = on_the_clock(min(starts + job.left, from + machine.quantum))
    stint = Stint { job: gang.job, cores: gang.cores, from, starts, until }
    record_stint(stint, record)
    spec stints = stints + [stint]
    job = Progress { left: job.left - (until - starts), stopped_at: until }
    end = max(end, until)
  }

  (end, proof_only(stints))
}

// A claim can't name a callback's calls, so they all go through here.
inline fn record_stint(stint: Stint, record: fn(Stint)) { record(stint) }

// Says that these stints have been recorded, and no more.
spec fn has_recorded(stints: [Stint]) -> Bool {
  record_stint.calls.size == stints.size and every stint in stints { record_stint(stint) called }
}

// Says the same of all the stints of these turns.
spec fn has_recorded_turns(turns: [Turn]) -> Bool {
  record_stint.calls.size == turns.sum(turn => turn.stints.size) and every turn in turns {
    every stint in turn.stints { record_stint(stint) called }
  }
}

// Says that these jobs are in order of arrival, and that none is listed twice or is in the matrix.
spec fn are_to_come(arrivals: Deque<Size>, matrix: Matrix, jobs: [Job]) -> Bool {
  (every job in arrivals { job < jobs.size and not has_job(matrix.rows, job) })
    and every at, job in arrivals {
      every earlier in 0..at {
        arrivals[earlier] != job and jobs[arrivals[earlier]].arrival <= jobs[job].arrival
      }
    }
}

spec fn is_known(job: Int, matrix: Matrix, arrivals: Deque<Size>) -> Bool {
  has_job(matrix.rows, job) or any later in arrivals { later == job }
}

// Says that a job has work left just if it's in the matrix, or is still to come.
spec fn is_none_lost(matrix: Matrix, arrivals: Deque<Size>, progress: [Progress]) -> Bool {
  every job, each in progress { (each.left > 0) == is_known(job, matrix, arrivals) }
}

spec fn have_work_left(matrix: Matrix, progress: [Progress]) -> Bool {
  every row in matrix.rows {
    every gang in row.gangs { gang.job < progress.size and progress[gang.job].left > 0 }
  }
}

spec fn is_progress_of(progress: [Progress], turns: [Turn], jobs: [Job]) -> Bool {
  progress.size == jobs.size and every number, job in jobs {
    history.time_run(turns, number) + progress[number].left == history.time_needed(job)
  }
}

// Says that each job has as much less to do as it ran in these stints.
spec fn has_run(stints: [Stint], before: [Progress], after: [Progress]) -> Bool {
  after.size == before.size and every job in 0..after.size {
    after[job].left == before[job].left - history.time_in(stints, job)
  }
}

// Says that each stint has one switch at most, and lasts for the quantum unless its job has
// finished.
spec fn are_whole(stints: [Stint], machine: Machine, after: [Progress]) -> Bool {
  every stint in stints {
    stint.job < after.size
      and stint.starts <= stint.from + machine.switch
      and (stint.until == stint.from + machine.quantum or after[stint.job].left == 0)
  }
}

// Says that the matrix has lost the jobs that have finished, and gained none.
spec fn keeps_the_unfinished(before: Matrix, after: Matrix, progress: [Progress]) -> Bool {
  after.all_cores == before.all_cores
    and adds_nobody(before.rows, after.rows)
    and every job, each in progress {
      has_job(after.rows, job) == (has_job(before.rows, job) and each.left > 0)
    }
}

// Says that each job in the matrix has arrived, and has a core for each of its threads.
spec fn have_arrived(matrix: Matrix, jobs: [Job], now: Int) -> Bool {
  every row in matrix.rows {
    every gang in row.gangs {
      gang.job < jobs.size
        and jobs[gang.job].arrival <= now
        and gang.cores.count_ones() == jobs[gang.job].threads
    }
  }
}

// Says that each gang has one stint, on its own cores and between these times.
spec fn are_stints_of(stints: [Stint], gangs: [Gang], from: Int, until: Int) -> Bool {
  stints.size == gangs.size and every at in 0..gangs.size {
    stints[at].job == gangs[at].job
      and stints[at].cores == gangs[at].cores
      and stints[at].from == from
      and stints[at].until <= until
  }
}
