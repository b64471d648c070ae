// The lemmas that show that no job runs twice in a turn, and that no two rows could merge.
part of matrix

// A job has one set of cores, which would clash with itself.
pub proof fn no_job_runs_twice(matrix: Matrix, turn: Row) {
  require every gang in turn.gangs { has_gang(matrix.rows, gang) }
  claim every at, gang in turn.gangs {
    every earlier in 0..at { turn.gangs[earlier].job != gang.job }
  }

  prove every at, gang in turn.gangs {
    every earlier in 0..at { turn.gangs[earlier].job != gang.job }
  } by {
    prove turn.gangs[earlier].cores != gang.cores
  }
}

// Each row that's left has all the cores of a different one that hadn't shrunk, and those clashed.
proof fn one_merge_is_enough(before: Deque<Row>, after: Deque<Row>, shrunk: Int, partner: Int) {
  require 0 <= shrunk < before.size, 0 <= partner < before.size, partner != shrunk
  require after.size == before.size - 1, none_could_merge_but(before, shrunk)
  require every at, row in after {
    is_within(before[origin(at, shrunk, partner)].used, row.used)
  }

  claim none_could_merge(after)

  prove every i, first in after {
    every j, second in after { i == j or not are_apart(first.used, second.used) }
  } by {
    prove i == j
      or not are_apart(
        before[origin(i, shrunk, partner)].used,
        before[origin(j, shrunk, partner)].used,
      )
  }
}

// Returns where a row was before a merge. The merged row counts as the partner.
spec fn origin(at: Int, shrunk: Int, partner: Int) -> Int {
  if at == min(shrunk, partner) { partner } else if at < max(shrunk, partner) { at } else { at + 1 }
}

// Says that every two rows have a core in common, unless one of them is the row that has shrunk.
spec fn none_could_merge_but(rows: Deque<Row>, shrunk: Int) -> Bool {
  every i, first in rows {
    every j, second in rows {
      i == j or i == shrunk or j == shrunk or not are_apart(first.used, second.used)
    }
  }
}
