// Simulates gang scheduling, a turn at a time.
//
// A gang's threads always run together, so the slowest is never kept waiting. The job's progress is
// then just how long it has run, however many barriers it has passed.
import ./history { Turn }
import ./jobs { Job, in_arrival_order }
import ./ledger { Stint }
import ./machine { Machine, Micros, on_the_clock }
import ./masks
import ./matrix { Matrix, has_gang, has_job, is_in_line_by, moves_nobody_back }
import ./row { Gang, Row }

type Progress { left: Micros, stopped_at: Micros? = none }

// Passes the matrix to `watch` as each turn begins, and then each job's part in the turn to
// `record`. The matrix only changes between turns. The result is the same turns, for proofs to
// read.
pub fn simulate<E>(
  machine: Machine,
  jobs: [Job],
  watch: fn(Micros, Matrix) fails E,
  record: fn(Stint),
) -> ignorable ProofOnly<List<Turn>> {
  claim if succeeds { history.is_fair(result) }
  claim if succeeds { history.shares_no_core(result) }
  claim if succeeds {
    every turn in result {
      history.runs_jobs_whole(turn, machine, jobs) and turn.until <= turn.from + machine.quantum
    }
  }

  var matrix = Matrix.new(machine.cores), turn = Row.new(), now: Micros = 0
  var progress = jobs.map(job => Progress { left: job.time_alone() })
  var arrivals = Deque.of(in_arrival_order(jobs))
  spec var turns = List<Turn>()
  loop {
    invariant are_to_come(arrivals, matrix)
    invariant matrix.all_cores == masks.first(machine.cores) and have_arrived(matrix, jobs, now)
    invariant history.is_fair_so_far(turns, matrix.rows)
    invariant history.shares_no_core(turns) and every past in turns { past.until <= now }
    invariant every past in turns {
      history.runs_jobs_whole(past, machine, jobs) and past.until <= past.from + machine.quantum
    }

    if matrix.rows.is_empty() {
      next = arrivals.first() else return proof_only(turns)
      now = max(now, jobs[next].arrival)
    }

    spec waiting = matrix.rows
    admit(edit matrix, edit arrivals, jobs, now)
    watch(now, matrix)
    matrix.line_up(edit turn)
    (end, stints) = run_turn(machine, turn, now, edit progress, record)
    spec taken = Turn { from: now, until: end, line: matrix.rows, stints }
    prove history.keeps_stints_apart(taken) and history.runs_jobs_whole(taken, machine, jobs)
    matrix.rotate()
    prove every ahead in 1..taken.line.size { matrix.rows[ahead - 1] == taken.line[ahead] }
    retire_finished(edit matrix, turn, progress)
    now = end
    proof history.stays_fair(turns, waiting, taken, matrix.rows)
    spec turns = turns + [taken]
  }
}

// Places the jobs that have arrived by now.
fn admit(edit matrix: Matrix, edit arrivals: Deque<Size>, jobs: [Job], now: Micros) {
  proved require are_to_come(arrivals, matrix), have_arrived(matrix, jobs, now)
  claim are_to_come(arrivals, matrix) and have_arrived(matrix, jobs, now)
  claim matrix.all_cores == old matrix.all_cores
  claim moves_nobody_back(old matrix.rows, matrix.rows)

  while arrivals.first() is some(job) and jobs[job].arrival <= now {
    invariant are_to_come(arrivals, matrix) and have_arrived(matrix, jobs, now)
    invariant moves_nobody_back(old matrix.rows, matrix.rows)

    matrix.place(job, jobs[job].threads)
    spec before = arrivals
    arrivals.pop_front()
    prove every at, later in arrivals { later == before[at + 1] }
  }
}

fn retire_finished(edit matrix: Matrix, turn: Row, progress: [Progress]) {
  claim matrix.all_cores == old matrix.all_cores
  claim every at, row in old matrix.rows {
    every gang in row.gangs { turn.gangs.has(gang) or is_in_line_by(matrix.rows, gang, at) }
  }

  claim every row in matrix.rows {
    every gang in row.gangs { has_gang(old matrix.rows, gang) }
  }

  for gang in turn.gangs {
    if progress[gang.job].left == 0 { matrix.remove(gang) }
  }
}

// Returns when the turn ends, which is early if all its jobs finish, and what it recorded.
fn run_turn(
  machine: Machine,
  turn: Row,
  from: Micros,
  edit progress: [Progress],
  record: fn(Stint),
) -> (Micros, ProofOnly<List<Stint>>) {
  claim if succeeds {
    every gang in turn.gangs { history.runs(result.1, gang) }
  }

  claim if succeeds {
    from <= result.0 <= from + machine.quantum
      and are_stints_of(result.1, turn.gangs, from, result.0)
  }

  var end = from
  spec var stints = List<Stint>()
  for at, gang in turn.gangs {
    invariant from <= end <= from + machine.quantum
      and are_stints_of(stints, turn.gangs[..at], from, end)

    edit job = progress[gang.job]

    // A job that ran in the last turn too is still on its cores.
    starts = if job.stopped_at == from { from } else { on_the_clock(from + machine.switch) }
    until = on_the_clock(min(starts + job.left, from + machine.quantum))
    stint = Stint { job: gang.job, cores: gang.cores, from, starts, until }
    record(stint)
    spec stints = stints + [stint]
    job = Progress { left: job.left - (until - starts), stopped_at: until }
    end = max(end, until)
  }

  (end, proof_only(stints))
}

// Says that none of these jobs is listed twice, or is in the matrix already.
spec fn are_to_come(arrivals: Deque<Size>, matrix: Matrix) -> Bool {
  every at, job in arrivals {
    not has_job(matrix.rows, job) and every earlier in 0..at { arrivals[earlier] != job }
  }
}

// Says that each job in the matrix has arrived, and has a core for each of its threads.
spec fn have_arrived(matrix: Matrix, jobs: [Job], now: Int) -> Bool {
  every row in matrix.rows {
    every gang in row.gangs {
      gang.job < jobs.size
        and jobs[gang.job].arrival <= now
        and gang.cores.count_ones() == jobs[gang.job].threads
    }
  }
}

// Says that each gang has one stint, on its own cores and between these times.
spec fn are_stints_of(stints: [Stint], gangs: [Gang], from: Int, until: Int) -> Bool {
  stints.size == gangs.size and every at in 0..gangs.size {
    stints[at].job == gangs[at].job
      and stints[at].cores == gangs[at].cores
      and stints[at].from == from
      and stints[at].until <= until
  }
}
