// The history of a run of gang scheduling, and the rules that it's proved to follow. Only proofs
// read it, so the program doesn't keep it.
part proofs/history

import ./jobs { Job }
import ./ledger { Stint }
import ./machine { Machine }
import ./masks { are_apart, is_within }
import ./matrix { has_job, is_in_line_by, moves_nobody_back }
import ./row { Gang, Row }

// `line` has the rows of the matrix as the turn began, and `stints` has what was recorded in it.
pub spec data Turn { from: Int, until: Int, line: Deque<Row>, stints: List<Stint> }

// Says that the job ran in this turn, on all of its cores.
pub spec fn runs(stints: [Stint], gang: Gang) -> Bool {
  any stint in stints { stint.job == gang.job and stint.cores == gang.cores }
}

// Says that every occupied row gets a turn in each rotation. Start from any turn, and a job with n
// rows ahead of its own waits n turns at most, whatever arrives, finishes or merges meanwhile.
pub spec fn is_fair(turns: [Turn]) -> Bool {
  every at, turn in turns {
    every ahead, row in turn.line {
      every gang in row.gangs { runs_between(turns, gang, at, at + ahead) }
    }
  }
}

spec fn runs_between(turns: [Turn], gang: Gang, first: Int, last: Int) -> Bool {
  any at, turn in turns { first <= at <= last and runs(turn.stints, gang) }
}

// Says that a turn is worth having. A job that runs in it loses one switch at most, and then keeps
// its cores for the rest of the quantum, unless it finishes first.
pub spec fn gives_whole_turns(turns: [Turn], machine: Machine, jobs: [Job]) -> Bool {
  every at, turn in turns { cuts_nobody_short(turn, turns[..at], machine, jobs) }
}

pub spec fn cuts_nobody_short(turn: Turn, earlier: [Turn], machine: Machine, jobs: [Job]) -> Bool {
  every stint in turn.stints {
    has_run = time_run(earlier, stint.job) + time_in(turn.stints, stint.job)
    stint.job < jobs.size
      and stint.starts <= turn.from + machine.switch
      and (stint.until == turn.from + machine.quantum or has_run == time_needed(jobs[stint.job]))
  }
}

// Says that a job's threads start and stop together. If it runs in a turn, then it has arrived, and
// has one stint there, on as many of the machine's cores as it has threads.
pub spec fn runs_jobs_whole(turn: Turn, machine: Machine, jobs: [Job]) -> Bool {
  every at, stint in turn.stints {
    stint.job < jobs.size
      and jobs[stint.job].arrival <= stint.from
      and stint.cores.count_ones() == jobs[stint.job].threads
      and is_within(stint.cores, masks.first(machine.cores))
      and every earlier in 0..at { turn.stints[earlier].job != stint.job }
  }
}

// Says that no core serves two threads at once: the turns follow one another, and the stints of a
// turn are inside it, and on different cores.
pub spec fn shares_no_core(turns: [Turn]) -> Bool {
  every at, turn in turns {
    keeps_stints_apart(turn) and every earlier in 0..at { turns[earlier].until <= turn.from }
  }
}

pub spec fn keeps_stints_apart(turn: Turn) -> Bool {
  every at, stint in turn.stints {
    stint.from == turn.from
      and stint.until <= turn.until
      and every earlier in 0..at { are_apart(stint.cores, turn.stints[earlier].cores) }
  }
}

// Says that every job ran for exactly as long as its slowest thread needs.
pub spec fn finishes_every_job(turns: [Turn], jobs: [Job]) -> Bool {
  every number, job in jobs { time_run(turns, number) == time_needed(job) }
}

// Says that a job is in the line at every turn from its arrival to its finish, and at no other.
pub spec fn lines_up_every_job(turns: [Turn], jobs: [Job]) -> Bool {
  every at, turn in turns { has_those_waiting(turn, turns[..at], jobs) }
}

pub spec fn has_those_waiting(turn: Turn, earlier: [Turn], jobs: [Job]) -> Bool {
  every number, job in jobs {
    has_job(turn.line, number)
      == (job.arrival <= turn.from and time_run(earlier, number) < time_needed(job))
  }
}

// Says that no waiting job would have fitted in the turn's holes, since each job in the line has a
// core that was in use.
pub spec fn fills_its_holes(turn: Turn) -> Bool {
  every row in turn.line {
    every gang in row.gangs {
      any stint in turn.stints { not are_apart(gang.cores, stint.cores) }
    }
  }
}

// Every turn takes some time and the clock has an end, so a run can't go on forever.
pub spec fn fits_the_quantum(turn: Turn, machine: Machine) -> Bool {
  turn.from < turn.until <= turn.from + machine.quantum
}

pub spec fn time_needed(job: Job) -> Int { job.barriers * job.slowest }

// Returns how long the job has run, not counting switches.
pub spec fn time_run(turns: [Turn], job: Int) -> Int {
  turns.sum(turn => time_in(turn.stints, job))
}

pub spec fn time_in(stints: [Stint], job: Int) -> Int {
  stints.sum(stint => if stint.job == job { stint.until - stint.starts } else { 0 })
}
