// Reads the times on a job's line, such as 250us, 1.5s or 1h30m.
import cli
import time
import ./machine { Micros }

// Whether a fraction of a microsecond is refused, or dropped.
pub type Precision = exact | rounded_down

// Returns none unless the text is a time from 0s to the end of the clock.
pub fn parse(text: Str, precision: Precision) -> Micros? {
  if has_stray_dot(text) { return none }
  duration = try match precision {
    :exact => exact_duration(text)
    :rounded_down => time.parse_duration(text)
  }

  Micros.of(duration.micros())
}

// Says whether a dot of a mistyped range would pass for a decimal point. That's the third of three,
// as in 100us...2ms, or a lone one after a unit, as in 1ms.1500us. A lone one in the top of a range
// isn't found until the top is read, so that a mistake in the bottom is reported first.
pub fn has_stray_dot(text: Str) -> Bool {
  var is_in_top = false
  for at in 1..text.size {
    if text[at] != '.' { continue }
    if text.get(at + 1) == '.' {
      if text[at - 1] == '.' { return true }
      is_in_top = true
    } else if text[at - 1].is_letter() and not is_in_top {
      return true
    }
  }

  false
}

data TimeOperand { time: Duration }

TimeOperand is cli.Cli { time as "TIME" }

// The time module drops a fraction without a trace, so this asks the options' reader, which refuses
// any. That reader is slow, and is only needed for decimals or nanoseconds.
fn exact_duration(text: Str) -> Duration? {
  if not text.has('.') and not text.has('n') { return time.parse_duration(text) }
  operand = cli.parse<TimeOperand>("gang", ["--", text]) catch _ { return none }
  operand.time
}

test parse {
  "0.003ms", :exact           => 3
  "1900ns", :exact            => none
  "1900ns", :rounded_down     => 1
  "1ms.1500us", :rounded_down => none
  "1001y", :exact             => none
}
