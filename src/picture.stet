// Draws the matrix as text, with a line for each job and a column for each core.
import unicode
import ./jobs { Job }
import ./machine { Micros }
import ./masks { CoreCount, Mask }
import ./matrix { Matrix }
import ./rounding { Decimals, seconds }
import ./row { Row }

// The rows are in the order of their turns. A job is drawn with # in its own row, and with + where
// it fills a hole.
pub fn picture(
  now: Micros,
  matrix: Matrix,
  jobs: [Job],
  cores: CoreCount,
  decimals: Decimals,
) -> Text {
  var lines = List<List<Text>>(), ahead = copy matrix, turn = Row.new()
  for at, row in matrix.rows {
    ahead.line_up(edit turn)
    ahead.rotate()
    for place, gang in turn.gangs {
      label = if place == 0 { "  row {at + 1}" } else { "" }
      mark = if row.gangs.has(gang) { "#" } else { "+" }
      lines.push([label, drawn(gang.cores, cores, mark), jobs[gang.job].name])
    }
  }

  if matrix.rows.is_empty() { lines.push(["  no jobs"]) }
  "At {seconds(now, decimals)}\n{unicode.format_table(lines, [])}\n"
}

fn drawn(mask: Mask, cores: CoreCount, mark: Str) -> Text {
  List.filled_by(cores, core => if masks.has(mask, core) { mark } else { "." }).join("")
}
