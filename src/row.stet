// One row of the matrix: the jobs that run side by side during a turn.
import ./masks { Mask, are_apart, is_within }

// All the threads of one job, which have a core each. The job is a position in the list of jobs.
pub data Gang { job: Size, cores: Mask } where cores != 0

pub type Row { pub readonly gangs: List<Gang> = [], pub readonly used: Mask = 0 }
  // No core serves two threads at once.
  claim every i in 0..@gangs.size {
    every j in 0..i { are_apart(@gangs[i].cores, @gangs[j].cores) }
  }

  // The mask has exactly the cores of the gangs.
  claim every gang in @gangs { is_within(gang.cores, @used) }
  claim every core in 0..64 {
    if masks.has(@used, core) {
      any gang in @gangs { masks.has(gang.cores, core) }
    }
  }

pub fn Row.new() -> Row { Row {} }

pub fn Row.add(edit self, gang: Gang) {
  proved require are_apart(gang.cores, @used)
  claim @gangs == old @gangs + [gang]
  claim @used == old @used | gang.cores

  @gangs.push(gang)
  @used |= gang.cores
}

pub fn Row.remove(edit self, gang: Gang) {
  claim every other in old @gangs { other == gang or @gangs.has(other) }
  claim every other in @gangs { other != gang and (old @gangs).has(other) }
  claim @used == old @used & ~gang.cores

  at = @gangs.find(gang) else panic("the gang isn't in this row")
  @gangs.remove(at)
  @used &= ~gang.cores
}

pub fn Row.absorb(edit self, other: Row) {
  proved require are_apart(other.used, @used)
  claim @gangs == old @gangs + other.gangs
  claim @used == old @used | other.used

  @gangs.extend(other.gangs)
  @used |= other.used
}

// Adds each of the other row's gangs whose cores are all free here.
pub fn Row.fill_from(edit self, other: Row) {
  claim every gang in old @gangs { @gangs.has(gang) }
  claim every gang in @gangs { (old @gangs).has(gang) or other.gangs.has(gang) }
  claim is_within(old @used, @used)
  claim every gang in other.gangs { not are_apart(gang.cores, @used) }

  for gang in other.gangs {
    if are_apart(gang.cores, @used) { @add(gang) }
  }
}

// Cores that are in use in a row belong to one of its gangs.
pub proof fn clash_is_with_a_gang(row: Row, cores: Mask) {
  require not are_apart(cores, row.used)
  claim any gang in row.gangs { not are_apart(cores, gang.cores) }
}

pub fn Row.clear(edit self) {
  @gangs.clear()
  @used = 0
}
