// Simulates gang scheduling, a turn at a time.
//
// A gang's threads always run together, so the slowest is never kept waiting. The job's progress is
// then just how long it has run, however many barriers it has passed.
import ./jobs { Job, in_arrival_order }
import ./ledger { Stint }
import ./machine { Machine, Micros, on_the_clock }
import ./matrix { Matrix, has_gang, has_job }
import ./row { Row }

type Progress { left: Micros, stopped_at: Micros? = none }

// Passes the matrix to `watch` as each turn begins, and then each job's part in the turn to
// `record`. The matrix only changes between turns.
pub fn simulate<E>(
  machine: Machine,
  jobs: [Job],
  watch: fn(Micros, Matrix) fails E,
  record: fn(Stint),
) {
  var matrix = Matrix.new(machine.cores), turn = Row.new(), now: Micros = 0
  var progress = jobs.map(job => Progress { left: job.time_alone() })
  var arrivals = Deque.of(in_arrival_order(jobs))
  loop {
    invariant are_to_come(arrivals, matrix)

    if matrix.rows.is_empty() {
      next = arrivals.first() else return
      now = max(now, jobs[next].arrival)
    }

    admit(edit matrix, edit arrivals, jobs, now)
    watch(now, matrix)
    matrix.line_up(edit turn)
    now = run_turn(machine, turn, now, edit progress, record)
    matrix.rotate()
    retire_finished(edit matrix, turn, progress)
  }
}

// Places the jobs that have arrived by now.
fn admit(edit matrix: Matrix, edit arrivals: Deque<Size>, jobs: [Job], now: Micros) {
  proved require are_to_come(arrivals, matrix)
  claim are_to_come(arrivals, matrix)

  while arrivals.first() is some(job) and jobs[job].arrival <= now {
    invariant are_to_come(arrivals, matrix)

    matrix.place(job, jobs[job].threads)
    spec before = arrivals
    arrivals.pop_front()
    prove every at, later in arrivals { later == before[at + 1] }
  }
}

fn retire_finished(edit matrix: Matrix, turn: Row, progress: [Progress]) {
  claim every row in matrix.rows {
    every gang in row.gangs { has_gang(old matrix.rows, gang) }
  }

  for gang in turn.gangs {
    if progress[gang.job].left == 0 { matrix.remove(gang) }
  }
}

// Returns when the turn ends, which is early if all its jobs finish.
fn run_turn(
  machine: Machine,
  turn: Row,
  from: Micros,
  edit progress: [Progress],
  record: fn(Stint),
) -> Micros {
  var end = from
  for gang in turn.gangs {
    edit job = progress[gang.job]

    // A job that ran in the last turn too is still on its cores.
    starts = if job.stopped_at == from { from } else { on_the_clock(from + machine.switch) }
    until = on_the_clock(min(starts + job.left, from + machine.quantum))
    record(Stint { job: gang.job, cores: gang.cores, from, starts, until })
    job = Progress { left: job.left - (until - starts), stopped_at: until }
    end = max(end, until)
  }

  end
}

// Says that none of these jobs is listed twice, or is in the matrix already.
spec fn are_to_come(arrivals: Deque<Size>, matrix: Matrix) -> Bool {
  every at, job in arrivals {
    not has_job(matrix.rows, job) and every earlier in 0..at { arrivals[earlier] != job }
  }
}
