// Counts the threads that live on each core, so that new ones can go where there are fewest.
import ./masks { Core, CoreCount, Mask, each_core, has, is_within, max_cores, only }

pub type Loads {
  threads: [Int; max_cores] = [0; max_cores],
  pub readonly crowded: Mask = 0,  // the cores that have more than one thread
}

pub fn Loads.new() -> Loads { Loads {} }

// Puts a thread on each of the least loaded cores among those offered, and returns those cores. The
// lower core wins a tie.
pub fn Loads.occupy(edit self, offered: Mask, count: CoreCount) -> Mask {
  require count <= offered.count_ones()
  claim is_within(result, offered)
  claim result.count_ones() == count

  var chosen: Mask = 0
  for taken in 0..count {
    invariant is_within(chosen, offered) and chosen.count_ones() == taken

    core = @lightest(offered & ~chosen)
    chosen |= only(core)
    @change(core, 1)
  }

  chosen
}

pub fn Loads.add(edit self, cores: Mask) { each_core(cores, core => @change(core, 1)) }

pub fn Loads.vacate(edit self, cores: Mask) { each_core(cores, core => @change(core, -1)) }

inline fn Loads.change(edit self, core: Core, threads: Int) {
  @threads[core] += threads
  @crowded = (@crowded & ~only(core)) | (u64(@threads[core] > 1) << core)
}

fn Loads.lightest(self, offered: Mask) -> Core {
  require offered != 0
  claim has(offered, result)

  var best: Core = offered.trailing_zeros()
  each_core(offered, core => {
    if @threads[core] < @threads[best] { best = core }
  })

  best
}
