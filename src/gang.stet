// Simulates gang scheduling, a turn at a time.
//
// A gang's threads always run together, so the slowest is never kept waiting. The job's progress is
// then just how long it has run, however many barriers it has passed.
import ./history { Turn, is_fair, is_fair_so_far, moves_up, runs, stays_fair }
import ./jobs { Job, in_arrival_order }
import ./ledger { Stint }
import ./machine { Machine, Micros, on_the_clock }
import ./matrix { Matrix, has_gang, has_job, is_in_line_by, moves_nobody_back }
import ./row { Row }

type Progress { left: Micros, stopped_at: Micros? = none }

// Passes the matrix to `watch` as each turn begins, and then each job's part in the turn to
// `record`. The matrix only changes between turns. The result is the same turns, for proofs to
// read.
pub fn simulate<E>(
  machine: Machine,
  jobs: [Job],
  watch: fn(Micros, Matrix) fails E,
  record: fn(Stint),
) -> ignorable ProofOnly<List<Turn>> {
  claim if succeeds { is_fair(result) }

  var matrix = Matrix.new(machine.cores), turn = Row.new(), now: Micros = 0
  var progress = jobs.map(job => Progress { left: job.time_alone() })
  var arrivals = Deque.of(in_arrival_order(jobs))
  spec var turns = List<Turn>()
  loop {
    invariant are_to_come(arrivals, matrix)
    invariant is_fair_so_far(turns, matrix.rows)

    if matrix.rows.is_empty() {
      next = arrivals.first() else return proof_only(turns)
      now = max(now, jobs[next].arrival)
    }

    spec waiting = matrix.rows
    admit(edit matrix, edit arrivals, jobs, now)
    watch(now, matrix)
    matrix.line_up(edit turn)
    (end, stints) = run_turn(machine, turn, now, edit progress, record)
    spec taken = Turn { line: matrix.rows, stints }
    matrix.rotate()
    prove every ahead in 1..taken.line.size { matrix.rows[ahead - 1] == taken.line[ahead] }
    retire_finished(edit matrix, turn, progress)
    now = end
    proof stays_fair(turns, waiting, taken, matrix.rows)
    spec turns = turns + [taken]
  }
}

// Places the jobs that have arrived by now.
fn admit(edit matrix: Matrix, edit arrivals: Deque<Size>, jobs: [Job], now: Micros) {
  proved require are_to_come(arrivals, matrix)
  claim are_to_come(arrivals, matrix)
  claim moves_nobody_back(old matrix.rows, matrix.rows)

  while arrivals.first() is some(job) and jobs[job].arrival <= now {
    invariant are_to_come(arrivals, matrix)
    invariant moves_nobody_back(old matrix.rows, matrix.rows)

    matrix.place(job, jobs[job].threads)
    spec before = arrivals
    arrivals.pop_front()
    prove every at, later in arrivals { later == before[at + 1] }
  }
}

fn retire_finished(edit matrix: Matrix, turn: Row, progress: [Progress]) {
  claim every at, row in old matrix.rows {
    every gang in row.gangs { turn.gangs.has(gang) or is_in_line_by(matrix.rows, gang, at) }
  }

  claim every row in matrix.rows {
    every gang in row.gangs { has_gang(old matrix.rows, gang) }
  }

  for gang in turn.gangs {
    if progress[gang.job].left == 0 { matrix.remove(gang) }
  }
}

// Returns when the turn ends, which is early if all its jobs finish, and what it recorded.
fn run_turn(
  machine: Machine,
  turn: Row,
  from: Micros,
  edit progress: [Progress],
  record: fn(Stint),
) -> (Micros, ProofOnly<List<Stint>>) {
  claim if succeeds {
    every gang in turn.gangs { runs(result.1, gang) }
  }

  var end = from
  spec var stints = List<Stint>()
  for at, gang in turn.gangs {
    invariant stints.size == at and every i, stint in stints {
      stint.job == turn.gangs[i].job and stint.cores == turn.gangs[i].cores
    }

    edit job = progress[gang.job]

    // A job that ran in the last turn too is still on its cores.
    starts = if job.stopped_at == from { from } else { on_the_clock(from + machine.switch) }
    until = on_the_clock(min(starts + job.left, from + machine.quantum))
    stint = Stint { job: gang.job, cores: gang.cores, from, starts, until }
    record(stint)
    spec stints = stints + [stint]
    job = Progress { left: job.left - (until - starts), stopped_at: until }
    end = max(end, until)
  }

  (end, proof_only(stints))
}

// Says that none of these jobs is listed twice, or is in the matrix already.
spec fn are_to_come(arrivals: Deque<Size>, matrix: Matrix) -> Bool {
  every at, job in arrivals {
    not has_job(matrix.rows, job) and every earlier in 0..at { arrivals[earlier] != job }
  }
}
