# Notes

## Open questions
- **Can the machine have more than 64 cores?** The spec says "word-wide core masks". That's taken to
  mean one 64-bit word for each mask, so a larger machine is refused.
- **May a thread move to another core?** The spec doesn't say. Here it never does, under either
  scheduler. So two rows merge only if they have no core in common, and a job fills a hole only if
  the hole has all of the job's own cores. That can leave half the machine idle: on 4 cores, give
  2-thread jobs of 10s, 10ms, 10s and 10ms, and the long ones share two cores until 20.2s.
- **What is "independent scheduling"?** Here each core takes turns among its own threads, by its own
  timer, and a thread at a barrier spins until its turn ends. Threads that slept at barriers would
  waste less than the report shows.
- **How large can a run be?** The spec gives no sizes. Every turn is simulated, which suits days of
  work and a few thousand waiting jobs. A month takes most of a minute, and jobs too long for the
  clock can run for days before they're refused. Skipping rotations that repeat, and indexing the
  waiting jobs, would be faster, but the scheduler and its proofs would be much less simple.

## Rules that must always hold
1. A job's threads always start and stop their turns together, under gang scheduling.
2. No core serves two threads at once.
3. Every occupied row gets a turn in each rotation. No arrival or merge puts a job's turn off, and
   only its own finish cuts it short.
4. Useful, spinning, switching and idle time add up exactly to the machine's total.
5. No thread passes a barrier before the slowest of its job gets there.
6. Every job finishes, having done exactly its work, and none runs before it arrives.
7. Gang scheduling leaves no easy room unused: no two rows could merge, and no waiting job would fit
   in a turn's holes.
8. Under gang scheduling, a job is in exactly one row from the first turn after its arrival until it
   finishes, on cores that the machine has.

## Other rules
Input
- A line ends in LF, CR LF or a CR alone.
- A job's times are rounded down to whole microseconds, and WORK has to be at least one. `--quantum`
  and `--switch` refuse a fraction of a microsecond.
- A range has exactly two dots. `1ms...5s` and `1ms.1500us` are refused, and not read as fractions.
- The clock runs for 1,000 years, so that totals are exact. Jobs that wouldn't finish by then, under
  either scheduler, are refused.
- A job with more threads than the machine has cores is refused, and so is input with no jobs.
- Jobs may be in any order, and may share a name. Those that arrive together are taken in the order given.
- A job with one thread and a range of WORK computes for the top of the range.

Both schedulers
- A job's threads take the least loaded cores on offer, and the lower core wins a tie. The slowest
  thread is on the highest of them.
- A core pays for a switch whenever it starts a thread that it wasn't just running, even if it was idle.
- A job finishes when its last thread reaches the last barrier. Until then the others spin.
- The machine's total runs from time 0 to that scheduler's last finish, so the two totals can differ.

Gang scheduling
- The matrix only changes between turns. A job that arrives during a turn waits for its end, and the
  cores of one that finishes are idle until then. A turn ends early once all its jobs have finished.
- Of rows that are equally full, a job takes the one whose turn is sooner.
- A new row joins the back of the line, behind the one that has just run.
- A merged row takes the earlier of its two places in the line.
- If several jobs could fill a hole, it goes to the one whose own turn is soonest.

Independent scheduling
- Each core's timer ticks once a quantum, and core c of n is c/n of a quantum behind core 0.
- At a tick, the thread goes to the back of its core's queue, unless it hasn't yet run since its switch.
- A core that's freed starts its next thread at once, and that turn lasts until the next tick.
- Of the things that happen at one time, finishes come first, then arrivals, and then ticks.

The report
- Shares are rounded to a tenth of a percent, so they may not add up to 100. The times always do.
- The mean turnaround is rounded down to a microsecond.
- `--matrix` draws "no jobs" whenever the last job leaves the matrix and none has arrived to follow it.
