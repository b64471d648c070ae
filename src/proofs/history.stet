// What's true of a history partway through a run, and the lemmas that add a turn to it.
part of history

// `line` has the rows of the matrix now.
pub spec fn is_right_so_far(
  turns: [Turn],
  machine: Machine,
  jobs: [Job],
  line: Deque<Row>,
  now: Int,
) -> Bool {
  opaque

  is_fair_so_far(turns, line)
    and gives_whole_turns(turns, machine, jobs)
    and shares_no_core(turns)
    and lines_up_every_job(turns, jobs)
    and every turn in turns {
      runs_jobs_whole(turn, machine, jobs) and fits_the_quantum(turn, machine) and turn.until <= now
    }
}

pub proof fn starts_right(machine: Machine, jobs: [Job], line: Deque<Row>) {
  claim is_right_so_far([], machine, jobs, line, 0)
}

pub proof fn stays_right(
  turns: [Turn],
  machine: Machine,
  jobs: [Job],
  line: Deque<Row>,
  now: Int,
  turn: Turn,
  next: Deque<Row>,
) {
  require is_right_so_far(turns, machine, jobs, line, now), now <= turn.from
  require moves_nobody_back(line, turn.line), moves_up(turn, next)
  require keeps_stints_apart(turn),
    runs_jobs_whole(turn, machine, jobs),
    fits_the_quantum(turn, machine)
  require has_those_waiting(turn, turns, jobs), cuts_nobody_short(turn, turns, machine, jobs)
  claim is_right_so_far(turns + [turn], machine, jobs, next, turn.until)
  claim every job in 0..jobs.size {
    time_run(turns + [turn], job) == time_run(turns, job) + time_in(turn.stints, job)
  }

  stays_fair(turns, line, turn, next)
}

pub proof fn ends_right(turns: [Turn], machine: Machine, jobs: [Job], line: Deque<Row>, now: Int) {
  require is_right_so_far(turns, machine, jobs, line, now), line.size == 0
  claim is_fair(turns) and shares_no_core(turns) and lines_up_every_job(turns, jobs)
  claim gives_whole_turns(turns, machine, jobs)
  claim every turn in turns {
    runs_jobs_whole(turn, machine, jobs) and fits_the_quantum(turn, machine)
  }
}

// Says that each job has had the turn that it was due, or is far enough up the line to get it.
spec fn is_fair_so_far(turns: [Turn], line: Deque<Row>) -> Bool {
  every at, turn in turns {
    every ahead, row in turn.line {
      every gang in row.gangs {
        runs_between(turns, gang, at, at + ahead)
          or is_in_line_by(line, gang, at + ahead - turns.size)
      }
    }
  }
}

// Says that the first row ran, and that every other job either ran or moved up.
pub spec fn moves_up(turn: Turn, next: Deque<Row>) -> Bool {
  every ahead, row in turn.line {
    every gang in row.gangs {
      runs(turn.stints, gang) or is_in_line_by(next, gang, ahead - 1)
    }
  }
}

// Says that each stint is that of a different job in the line, on all of its cores.
pub spec fn runs_from_the_line(turn: Turn) -> Bool {
  every at, stint in turn.stints {
    (any row in turn.line {
      any gang in row.gangs { gang.job == stint.job and gang.cores == stint.cores }
    }) and every earlier in 0..at { turn.stints[earlier].job != stint.job }
  }
}

proof fn stays_fair(turns: [Turn], line: Deque<Row>, turn: Turn, next: Deque<Row>) {
  require is_fair_so_far(turns, line), moves_nobody_back(line, turn.line), moves_up(turn, next)
  claim is_fair_so_far(turns + [turn], next)
}
