// What's true of a history partway through a run, and the lemmas that add a turn to it.
part of history

// Says that each job has had the turn that it was due, or is far enough up the line to get it.
pub spec fn is_fair_so_far(turns: [Turn], line: Deque<Row>) -> Bool {
  every at, turn in turns {
    every ahead, row in turn.line {
      every gang in row.gangs {
        runs_between(turns, gang, at, at + ahead)
          or is_in_line_by(line, gang, at + ahead - turns.size)
      }
    }
  }
}

// Says that the first row ran, and that every other job either ran or moved up.
pub spec fn moves_up(turn: Turn, next: Deque<Row>) -> Bool {
  every ahead, row in turn.line {
    every gang in row.gangs {
      runs(turn.stints, gang) or is_in_line_by(next, gang, ahead - 1)
    }
  }
}

pub proof fn stays_fair(turns: [Turn], line: Deque<Row>, turn: Turn, next: Deque<Row>) {
  require is_fair_so_far(turns, line), moves_nobody_back(line, turn.line), moves_up(turn, next)
  claim is_fair_so_far(turns + [turn], next)

  longer = turns + [turn]
  prove longer[turns.size] == turn
  prove every at, earlier in turns { longer[at] == earlier }
}
