// The simulated machine, and its time.
import ./masks { CoreCount }

// The clock runs for 1,000 years, which leaves an Int room for the total over all the cores.
pub const end_of_time = 1000 * 365 * 24 * 3600 * 1_000_000

// A length of time, or a moment since the simulation began, in microseconds.
pub type Micros = Int where 0 <= it <= end_of_time

// A turn lasts one quantum. A core that changes threads spends the first part of it switching.
pub data Machine { cores: CoreCount, quantum: Micros, switch: Micros } where switch < quantum

// A simulation fails with this if its jobs aren't finished by the end of time.
pub data OutOfTime {}

pub inline fn on_the_clock(time: Int) -> Micros {
  require time >= 0

  Micros.of(time) else fail OutOfTime {}
}
