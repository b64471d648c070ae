// The cores' own timers, for independent scheduling. Each ticks once a quantum, and they're spread
// evenly across it, so the cores never switch in step by accident.
//
// The timers always tick in the order of their cores. So the next tick is the lowest bit of a mask,
// and there's no need for a queue of events.
import ./machine { Machine, Micros }
import ./masks { Core, Mask }

pub data Tick { core: Core, time: Int }

pub type Timers {
  quantum: Micros,
  offsets: List<Int>,
  lap_start: Int = 0,
  to_come: Mask,  // the cores that have yet to tick in this lap
}

pub fn Timers.new(machine: Machine) -> Timers {
  Timers {
    quantum: machine.quantum,
    offsets: List.filled_by(machine.cores, core => machine.quantum * core / machine.cores),
    to_come: masks.first(machine.cores),
  }
}

// Returns the next tick on any of these cores.
pub inline fn Timers.next(self, cores: Mask) -> Tick {
  require cores != 0

  this_lap = cores & @to_come
  core = (if this_lap != 0 { this_lap } else { cores }).trailing_zeros()
  Tick { core, time: @lap_start + @offsets[core] + if this_lap != 0 { 0 } else { @quantum } }
}

// Moves on to just after the tick.
pub inline fn Timers.pass(edit self, tick: Tick) {
  @lap_start = tick.time - @offsets[tick.core]
  @to_come = ~masks.first(tick.core + 1)
}

// Moves on to just before any tick that's due at this time.
pub fn Timers.skip_to(edit self, time: Micros) {
  @lap_start = time - time % @quantum
  past = @offsets.partition_point(offset => @lap_start + offset < time)
  @to_come = if past == 0 { u64.max_value() } else { ~masks.first(past) }
}
