// The jobs that are being followed as solos. No two of them have a core in common.
import ./machine { Micros }
import ./masks { Mask }
import ./solo { Solo }
import ./team { not_due }

pub type Solos {
  members: List<Solo> = [],
  pub readonly cores: Mask = 0,  // all that the members have
}

pub fn Solos.new() -> Solos { Solos {} }

pub fn Solos.add(edit self, take solo: Solo) {
  @cores |= solo.cores
  @members.push(solo)
}

// Takes out a solo that has any of these cores.
pub fn Solos.take_on(edit self, cores: Mask) -> Solo? {
  @take_where(solo => not masks.are_apart(solo.cores, cores))
}

// Takes out a solo that has finished by now.
pub fn Solos.take_finished(edit self, now: Micros) -> Solo? {
  @take_where(solo => solo.finish <= now)
}

fn Solos.take_where(edit self, fits: fn(Solo) -> Bool) -> Solo? {
  solo = @members.swap_remove(try @members.find_where(fits))
  @cores &= ~solo.cores
  solo
}

pub fn Solos.earliest_finish(self) -> Int {
  var earliest = not_due
  for solo in @members { earliest = min(earliest, solo.finish) }
  earliest
}
