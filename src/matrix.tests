// Draws a row as a digit for each core's job, or a period for a hole.
fn drawn(row: Row, cores: Int) -> Text {
  List
    .filled_by(cores, core => {
      owner = row.gangs.first_where(gang => (gang.cores >> core) % 2 == 1) else return "."
      "{owner.job}"
    })
    .join("")
}

fn Matrix.picture(self) -> Text {
  @rows.map(row => drawn(row, @all_cores.count_ones())).join(" ")
}

// The jobs are numbered from 0, in the order of their widths.
fn matrix_of(cores: CoreCount, widths: [CoreCount]) -> Matrix {
  var matrix = Matrix.new(cores)
  for job, threads in widths { matrix.place(job, threads) }
  matrix
}

fn Matrix.finish(edit self, job: Int) {
  gangs = @rows.map(row => row.gangs).join([])
  @remove(copy (gangs.first_where(gang => gang.job == job) else panic("no such job")))
}

test "a job shares a row if there's room, and otherwise starts one on the least loaded cores" {
  expect matrix_of(4, [2, 2]).picture() == "0011"
  expect matrix_of(4, [3, 2]).picture() == "000. 1..1"
}

test "a job goes in the fullest row that has room" {
  expect matrix_of(6, [3, 5, 1]).picture() == "000... 112111"
}

test "the rows take turns, and a new one joins the back of the line" {
  var matrix = matrix_of(2, [2, 2, 2])
  matrix.rotate()
  expect matrix.picture() == "11 22 00"
  matrix.place(3, 2)
  matrix.rotate()
  expect matrix.picture() == "22 00 33 11"
}

test "a job that finishes frees its cores, and an empty row is dropped" {
  var matrix = matrix_of(4, [2, 2, 4])
  matrix.finish(0)
  expect matrix.picture() == "..11 2222"
  matrix.finish(1)
  expect matrix.picture() == "2222"
  matrix.finish(2)
  expect matrix.rows.is_empty()
}

test "rows merge once they have no core in common" {
  var matrix = matrix_of(4, [2, 2, 2, 2])
  matrix.finish(0)
  expect matrix.picture() == "..11 2233"
  matrix.finish(3)
  expect matrix.picture() == "2211"
}

test "rows whose holes don't line up stay apart" {
  var matrix = matrix_of(4, [2, 2, 2, 2])
  matrix.finish(0)
  matrix.finish(2)
  expect matrix.picture() == "..11 ..33"
}

test "a merged row takes the earlier place in the line, whichever of the two has shrunk" {
  var matrix = matrix_of(4, [2, 2, 4, 2, 2])
  expect matrix.picture() == "0011 2222 3344"
  (first, second) = each((0, 4), (4, 0))
  matrix.finish(first)
  matrix.finish(second)
  expect matrix.picture() == "3311 2222"
}

type Width = Int where 1 <= it <= 6
type Step = arrive(Width) | finish(u8) | rotate

test "no row is left empty, and no two are left that could merge" (steps: List<Step>) {
  var matrix = Matrix.new(6), present = List<Int>()
  for number, step in steps {
    match step {
      :arrive(threads) => {
        matrix.place(number, threads)
        present.push(number)
      }
      :finish(pick) => if present.size > 0 {
        matrix.finish(present.remove(Int(pick) % present.size))
      }
      :rotate => if present.size > 0 { matrix.rotate() }
    }

    expect matrix.rows.map(row => row.gangs.map(gang => Int(gang.job))).join([]).sorted() == present
    for at, row in matrix.rows {
      expect row.used != 0
      for earlier in 0..at { expect row.used & matrix.rows[earlier].used != 0 }
    }
  }
}

fn Matrix.next_turn(self) -> Text {
  var turn = Row.new()
  @line_up(edit turn)
  drawn(turn, @all_cores.count_ones())
}

test "a job fills a hole in another row, and keeps its own place too" {
  var matrix = matrix_of(4, [3, 1, 3])
  expect matrix.picture() == "0001 222."
  matrix.rotate()
  expect matrix.next_turn() == "2221"
  matrix.rotate()
  expect matrix.next_turn() == "0001"
}

test "a job stays out of a hole that has only some of its cores" {
  var matrix = matrix_of(4, [2, 2, 3])
  matrix.rotate()
  expect matrix.next_turn() == "222."
}

test "a hole goes to the job whose own turn is soonest" {
  var matrix = matrix_of(4, [3, 1, 3, 1, 3])
  expect matrix.picture() == "0001 2223 444."
  matrix.rotate()
  matrix.rotate()
  expect matrix.next_turn() == "4441"
}
