// Reads the times that the command has printed back into microseconds.
import ../rounding { Decimals, all_decimals }

pub const kinds_of_time: List<Text> = ["useful", "spinning", "switching", "idle"]

// Returns none unless the word is a time with exactly this many decimals.
pub fn read_time(word: Str, decimals: Decimals) -> Int? {
  (whole, fraction) = word.cut('.')
  if fraction?.size != (if decimals == 0 { none } else { decimals }) { return none }
  "{whole}{(fraction else "").pad_end(6, '0')}".to_int()
}

// Returns the times on the line that has this label.
pub fn times_of(printed: Str, label: Str, decimals: Decimals = all_decimals) -> List<Int> {
  line = printed.lines().first_where(each => each.starts_with("{label} ")) else panic("no {label}")
  line.words().filter_map(word => read_time(word, decimals))
}

// Returns one scheduler's four kinds of core time, and then their total.
pub fn core_times(printed: Str, column: Int, decimals: Decimals) -> List<Int> {
  (kinds_of_time + ["total"]).map(label => {
    times = times_of(printed, label, decimals)
    expect times.size == 2
    times[column]
  })
}
