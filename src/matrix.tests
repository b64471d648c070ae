// Draws a row as a digit for each core's job, or a period for a hole.
fn drawn(row: Row, cores: Int) -> Text {
  List
    .filled_by(cores, core => {
      owner = row.gangs.first_where(gang => (gang.cores >> core) % 2 == 1) else return "."
      "{owner.job}"
    })
    .join("")
}

fn Matrix.picture(self) -> Text {
  @rows.map(row => drawn(row, @all_cores.count_ones())).join(" ")
}

// The jobs are numbered from 0, in the order of their widths.
fn matrix_of(cores: CoreCount, widths: [CoreCount]) -> Matrix {
  var matrix = Matrix.new(cores)
  for job, threads in widths { matrix.place(job, threads) }
  matrix
}

fn Matrix.finish(edit self, job: Int) {
  gangs = @rows.map(row => row.gangs).join([])
  @remove(copy (gangs.first_where(gang => gang.job == job) else panic("no such job")))
}

test "a job shares a row if there's room, and otherwise starts one on the least loaded cores" {
  expect matrix_of(4, [2, 2]).picture() == "0011"
  expect matrix_of(4, [3, 2]).picture() == "000. 1..1"
}

test "a job goes in the fullest row that has room" {
  expect matrix_of(6, [3, 5, 1]).picture() == "000... 112111"
}

test "the rows take turns, and a new one joins the back of the line" {
  var matrix = matrix_of(2, [2, 2, 2])
  matrix.rotate()
  expect matrix.picture() == "11 22 00"
  matrix.place(3, 2)
  matrix.rotate()
  expect matrix.picture() == "22 00 33 11"
}

test "a job that finishes frees its cores, and an empty row is dropped" {
  var matrix = matrix_of(4, [2, 2, 4])
  matrix.finish(0)
  expect matrix.picture() == "..11 2222"
  matrix.finish(1)
  expect matrix.picture() == "2222"
  matrix.finish(2)
  expect matrix.rows.is_empty()
}
