// The history of a run of gang scheduling, and the rules that it's proved to follow. Only proofs
// read it, so the program doesn't keep it.
part proofs/history

import ./ledger { Stint }
import ./matrix { is_in_line_by, moves_nobody_back }
import ./row { Gang, Row }

// `line` has the rows of the matrix as the turn began, and `stints` has what was recorded in it.
pub spec data Turn { line: Deque<Row>, stints: List<Stint> }

// Says that the job ran in this turn, on all of its cores.
pub spec fn runs(stints: [Stint], gang: Gang) -> Bool {
  any stint in stints { stint.job == gang.job and stint.cores == gang.cores }
}

// Says that every occupied row gets a turn in each rotation. Start from any turn, and a job with n
// rows ahead of its own waits n turns at most, whatever arrives, finishes or merges meanwhile.
pub spec fn is_fair(turns: [Turn]) -> Bool {
  every at, turn in turns {
    every ahead, row in turn.line {
      every gang in row.gangs { runs_between(turns, gang, at, at + ahead) }
    }
  }
}

spec fn runs_between(turns: [Turn], gang: Gang, first: Int, last: Int) -> Bool {
  any at, turn in turns { first <= at <= last and runs(turn.stints, gang) }
}
