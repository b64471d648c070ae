// The gang scheduling matrix, which has a column for each core and a row for each turn.
//
// The rows wait in a line. The first has the next turn, and then goes to the back. A job's wait is
// therefore bounded by its row's position, which nothing but its own turn ever increases.
part proofs/matrix

import ./loads { Loads }
import ./masks { CoreCount, Mask, are_apart, is_within }
import ./row { Gang, Row }

pub type Matrix {
  pub readonly all_cores: Mask,
  loads: Loads,
  pub readonly rows: Deque<Row>,
  pub readonly changes: Int = 0,     // how many jobs have come or gone
  narrowest: Int = masks.max_cores,  // no job here has fewer threads
}
  // A job only has cores that the machine has.
  claim every row in @rows {
    every gang in row.gangs { is_within(gang.cores, @all_cores) }
  }

  claim has_each_job_once(@rows)

  // No turn is wasted on an empty row, or on two rows that could be one.
  claim every row in @rows { row.gangs.size > 0 }
  claim none_could_merge(@rows)

  claim every row in @rows {
    every gang in row.gangs { (gang.cores & @all_cores).count_ones() >= @narrowest }
  }

pub fn Matrix.new(cores: CoreCount) -> Matrix {
  claim result.rows.is_empty() and result.all_cores == masks.first(cores)

  Matrix { all_cores: masks.first(cores), loads: Loads.new(), rows: Deque() }
}

// Puts a job in the fullest row that has room for it, or else in a new row at the back. Taking the
// least loaded cores spreads the holes out, so that later they're more likely to be of use.
pub fn Matrix.place(edit self, job: Size, threads: CoreCount) {
  require threads <= @all_cores.count_ones()
  proved require not has_job(@rows, job)
  claim @all_cores == old @all_cores
  claim any row in @rows {
    any gang in row.gangs { gang.job == job and gang.cores.count_ones() == threads }
  }

  claim moves_nobody_back(old @rows, @rows)
  claim every row in @rows {
    every gang in row.gangs { gang.job == job or has_gang(old @rows, gang) }
  }

  @narrowest = min(@narrowest, threads)
  at = @best_fit(threads) else @rows.size
  if at == @rows.size { @rows.push_back(Row.new()) }
  cores = @loads.occupy(@all_cores & ~@rows[at].used, threads)

  // A job that's too wide for every hole has some of each row's cores, so its own row can't merge.
  prove if at == old @rows.size {
    every row in old @rows { not are_apart(row.used, cores) }
  }

  @rows[at].add(Gang { job, cores })
  @changes += 1
}

// Returns the row with the fewest free cores that are enough. The earlier row wins a tie.
fn Matrix.best_fit(self, threads: CoreCount) -> Size? {
  claim if result is some(at) {
    at < @rows.size and (@all_cores & ~@rows[at].used).count_ones() >= threads
  }

  claim if result is none {
    every row in @rows { (@all_cores & ~row.used).count_ones() < threads }
  }

  var best: Size? = none, fewest_free = masks.max_cores + 1
  for at, row in @rows {
    invariant if best is none {
      fewest_free > masks.max_cores
        and every seen in 0..at { (@all_cores & ~@rows[seen].used).count_ones() < threads }
    }

    free = (@all_cores & ~row.used).count_ones()
    if threads <= free < fewest_free { (best, fewest_free) = (at, free) }
  }

  best
}

// Chooses who runs in the next turn: the first row, and any other jobs that fit in its holes. Those
// whose own turn is soonest have first pick. The caller passes a row to reuse its memory.
pub fn Matrix.line_up(self, edit turn: Row) {
  require @rows.size > 0
  claim every gang in @rows[0].gangs { turn.gangs.has(gang) }

  // A job only runs whole, and on its own cores.
  claim every gang in turn.gangs {
    any row in @rows { row.gangs.has(gang) }
  }

  // No hole is left that a waiting job would fit.
  claim every row in @rows {
    every gang in row.gangs { not are_apart(gang.cores, turn.used) }
  }

  turn.clear()
  turn.absorb(@rows[0])
  for at in 1..@rows.size {
    // The holes only shrink, so a job that didn't fit earlier still doesn't.
    invariant every seen in 0..at {
      every gang in @rows[seen].gangs { not are_apart(gang.cores, turn.used) }
    }

    if (@all_cores & ~turn.used).count_ones() < @narrowest { return }
    if not is_within(@rows[at].used, turn.used) { turn.fill_from(@rows[at]) }
    prove every gang in @rows[at].gangs { not are_apart(gang.cores, turn.used) }
  }
}

// Ends the first row's turn.
pub fn Matrix.rotate(edit self) {
  require @rows.size > 0
  claim @rows.size == old @rows.size and @all_cores == old @all_cores
  claim every at in 1..@rows.size { @rows[at - 1] == (old @rows)[at] }
  claim @rows[@rows.size - 1] == (old @rows)[0]
  claim adds_nobody(old @rows, @rows) and adds_nobody(@rows, old @rows)

  @rows.push_back(@rows.remove(0))
  prove every at, row in old @rows {
    row == @rows[if at == 0 { @rows.size - 1 } else { at - 1 }]
  }
}

// Takes out a job that has finished. Its row is dropped if that leaves it empty, and is otherwise
// merged with another if it can be.
pub fn Matrix.remove(edit self, finished: Gang) {
  claim not has_job(@rows, finished.job)
  claim @all_cores == old @all_cores
  claim adds_nobody(old @rows, @rows)
  claim every at, row in old @rows {
    every gang in row.gangs { gang == finished or is_in_line_by(@rows, gang, at) }
  }

  at = @row_of(finished) else panic("only a job that's in the matrix can finish")
  @rows[at].remove(finished)
  if @rows[at].gangs.is_empty() { @rows.remove(at) } else { merge(edit @rows, at) }
  @narrowest = fewest_threads(@rows, @all_cores)
  @loads.vacate(finished.cores)
  @changes += 1
}

// The row that has just had its turn is at the back, so the search starts there.
fn Matrix.row_of(self, gang: Gang) -> Size? {
  for at in reverse 0..@rows.size {
    if @rows[at].gangs.has(gang) { return at }
  }

  none
}

fn fewest_threads(rows: Deque<Row>, all_cores: Mask) -> Int {
  claim every row in rows {
    every gang in row.gangs { (gang.cores & all_cores).count_ones() >= result }
  }

  var fewest = masks.max_cores
  for row in rows {
    for gang in row.gangs { fewest = min(fewest, (gang.cores & all_cores).count_ones()) }
  }

  fewest
}

// Merges a row that has shrunk with the first that it has no core in common with. The result takes
// the earlier of their places, so that nobody waits longer. One merge is enough, since the partner
// already clashed with every other row.
fn merge(edit rows: Deque<Row>, shrunk: Size) {
  require shrunk < rows.size
  proved require has_each_job_once(rows), every row in rows { row.gangs.size > 0 }
  proved require none_could_merge_but(rows, shrunk)
  claim has_each_job_once(rows) and every row in rows { row.gangs.size > 0 }
  claim none_could_merge(rows)
  claim adds_nobody(old rows, rows)
  claim moves_nobody_back(old rows, rows)

  for partner in 0..rows.size {
    if partner == shrunk or not are_apart(rows[partner].used, rows[shrunk].used) { continue }
    (kept, dropped) = (min(partner, shrunk), max(partner, shrunk))
    later = rows.remove(dropped)
    rows[kept].absorb(later)
    prove every at, row in old rows {
      every gang in row.gangs {
        rows[if at == dropped { kept } else if at < dropped { at } else { at - 1 }].gangs.has(gang)
      }
    }

    proof one_merge_is_enough(old rows, rows, shrunk, partner)
    return
  }
}

// Says that the gang's row is at this position in the line, or ahead of it.
pub spec fn is_in_line_by(rows: Deque<Row>, gang: Gang, position: Int) -> Bool {
  any at, row in rows { at <= position and row.gangs.has(gang) }
}

pub spec fn moves_nobody_back(before: Deque<Row>, after: Deque<Row>) -> Bool {
  every at, row in before {
    every gang in row.gangs { is_in_line_by(after, gang, at) }
  }
}

pub spec fn adds_nobody(before: Deque<Row>, after: Deque<Row>) -> Bool {
  every row in after {
    every gang in row.gangs { has_gang(before, gang) }
  }
}

spec fn has_gang(rows: Deque<Row>, gang: Gang) -> Bool {
  any row in rows { row.gangs.has(gang) }
}

pub spec fn has_job(rows: Deque<Row>, job: Int) -> Bool {
  any row in rows {
    any gang in row.gangs { gang.job == job }
  }
}

// Says that no job is in two rows, or has two sets of cores in one.
spec fn has_each_job_once(rows: Deque<Row>) -> Bool {
  every i, first in rows {
    every j, second in rows {
      every a in first.gangs {
        every b in second.gangs {
          if a.job == b.job { i == j and a == b }
        }
      }
    }
  }
}

// Says that every two rows have a core in common.
spec fn none_could_merge(rows: Deque<Row>) -> Bool {
  every i, first in rows {
    every j, second in rows { i == j or not are_apart(first.used, second.used) }
  }
}
