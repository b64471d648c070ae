// The cores' run queues, for independent scheduling. A thread that's awake is either on its core or
// waiting for it. A core has at most one thread of each job, so a thread goes by its job's number.
import ./ledger { Stint }
import ./loads { Loads }
import ./machine { Micros }
import ./masks { Core, CoreCount, Mask }

// A busy core began to switch to `job` at `from`, and runs it from `starts`.
type Queue { job: Size = 0, from: Micros = 0, starts: Int = 0, waiting: Deque<Size> = Deque() }

pub type Queues {
  by_core: List<Queue>,
  awake: Loads,                 // the threads that have joined and haven't left
  pub readonly busy: Mask = 0,  // the cores that have one of those on them
}

pub fn Queues.new(cores: CoreCount) -> Queues {
  Queues { by_core: List.filled_by(cores, _ => Queue {}), awake: Loads.new() }
}

// Returns the cores that have more than one thread awake.
pub inline fn Queues.crowded(self) -> Mask { @awake.crowded }

// The core has to be busy.
pub inline fn Queues.job_on(self, core: Core) -> Size { @by_core[core].job }

// Adds a job's threads to the backs of these cores' queues.
pub fn Queues.join(edit self, job: Size, cores: Mask) {
  @awake.add(cores)
  masks.each_core(cores, core => @by_core[core].waiting.push_back(job))
}

// Takes out a job's threads on these cores, and frees the cores that were `running` them. A queue
// can be long, so a thread that was waiting stays in it until `next_waiting` gets there.
pub inline fn Queues.leave(edit self, cores: Mask, running: Mask) {
  @awake.vacate(cores)
  @busy &= ~running
}

// Takes the thread at the front of the core's queue. The caller has to skip one that has left.
pub inline fn Queues.next_waiting(edit self, core: Core) -> Size? {
  @by_core[core].waiting.pop_front()
}

pub inline fn Queues.start(edit self, core: Core, job: Size, from: Micros, starts: Int) {
  edit queue = @by_core[core]
  (queue.job, queue.from, queue.starts) = (job, from, starts)
  @busy |= masks.only(core)
}

// Sends a busy core's thread to the back of its queue. The caller has to start the next.
pub inline fn Queues.send_back(edit self, core: Core) {
  edit queue = @by_core[core]
  queue.waiting.push_back(queue.job)
}

// Says whether a busy core's thread has had any time to run since its switch.
pub inline fn Queues.has_run(self, core: Core, now: Micros) -> Bool { @by_core[core].starts < now }

// Returns those of these busy cores whose switch begins now.
pub fn Queues.just_started(self, cores: Mask, now: Micros) -> Mask {
  @cores_where(cores, queue => queue.from == now)
}

// Says whether any of these busy cores has yet to finish its switch.
pub fn Queues.is_switching(self, cores: Mask, now: Micros) -> Bool {
  @cores_where(cores, queue => queue.starts > now) != 0
}

fn Queues.cores_where(self, among: Mask, fits: fn(Queue) -> Bool) -> Mask {
  var found: Mask = 0
  masks.each_core(among, core => {
    if fits(@by_core[core]) { found |= masks.only(core) }
  })

  found
}

// Returns a busy core's stint so far. Its job may have finished while it was still switching.
pub inline fn Queues.stint(self, core: Core, until: Micros) -> Stint {
  Queue { job, from, starts, .. } = @by_core[core]
  Stint { job, cores: masks.only(core), from, starts: min(starts, until), until }
}
