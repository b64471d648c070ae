# Notes

## Open questions
None.

## Rules that must always hold
1. A job's threads always start and stop their turns together, under gang scheduling.
2. No core serves two threads at once.
3. Every occupied row gets a turn in each rotation. No arrival or merge puts a job's turn off, and
   only its own finish cuts it short.
4. Useful, spinning, switching and idle time add up exactly to the machine's total. They do as printed
   too, with any number of decimals.
5. No thread passes a barrier before the slowest of its job gets there.
6. Every job finishes, having done exactly its work, and none runs before it arrives.
7. Gang scheduling leaves no easy room unused: no two rows could merge, and no waiting job would fit
   in a turn's holes.
8. Under gang scheduling, a job is in exactly one row from the first turn after its arrival until it
   finishes, on cores that the machine has.
9. Under independent scheduling, no thread spins at one barrier for longer than its limit, or sleeps
   before it has spun that long.
10. Under independent scheduling, no wake-up is lost. A thread sleeps only while its barrier is shut,
    and uses no core meanwhile. No core is idle while one of its threads is awake and unfinished.
11. If every job spins forever, spin limits change nothing in the output, and cost no time.
12. `--decimals` only changes how times are printed, and never what is simulated.
13. A printed time is less than one unit of its last place away from the exact time.
14. With six decimals, which is the default, no printed time is changed by rounding.
15. A job's WORK is simulated exactly as written, or refused.
16. The two useful times always print alike.
17. While a job has its cores to itself, it costs about as much to simulate as if it never slept, and
    every figure stays exact.

## Other rules
Input
- A line ends in LF, CR LF or a CR alone.
- WORK has to be at least a microsecond.
- In WORK and `spin=`, as in the options, a time in several units is refused if one of its parts has a
  fraction of a nanosecond, even where the parts add up to whole microseconds.
- A spin limit is from 0s to 1,000 years. Only a job's line can say `forever`: `--spin` takes a time.
- A range has exactly two dots. `1ms...5s` and `1ms.1500us` are refused, and not read as fractions.
- The clock runs for 1,000 years, so that totals are exact. Jobs that wouldn't finish by then, under
  either scheduler, are refused.
- A job with more threads than the machine has cores is refused, and so is input with no jobs.
- Jobs may be in any order, and may share a name. Those that arrive together are taken in the order given.
- A job with one thread and a range of WORK computes for the top of the range.

Both schedulers
- A job's threads take the least loaded cores on offer, and the lower core wins a tie. The slowest
  thread is on the highest of them.
- A thread never changes cores, even if that leaves some idle. So a job fills a hole only if the hole
  has all of the job's own cores.
- A core pays for a switch whenever it starts a thread that it wasn't just running, even if it was idle.
- A job finishes when its last thread reaches the last barrier. Until then the others wait, as at
  any barrier.
- The machine's total runs from time 0 to that scheduler's last finish, so the two totals can differ.

Gang scheduling
- Nobody sleeps, whatever the spin limits.
- The matrix only changes between turns. A job that arrives during a turn waits for its end, and the
  cores of one that finishes are idle until then. A turn ends early once all its jobs have finished.
- Of rows that are equally full, a job takes the one whose turn is sooner.
- A new row joins the back of the line, behind the one that has just run.
- A merged row takes the earlier of its two places in the line.
- If several jobs could fill a hole, it goes to the one whose own turn is soonest.

Independent scheduling
- Each core's timer ticks once a quantum, and core c of n is c/n of a quantum behind core 0.
- At a tick, the thread goes to the back of its core's queue, unless it hasn't yet run since its switch.
- A core that's freed starts its next thread at once, and that turn lasts until the next tick.
- A tick costs nothing on a core that has only one thread awake, however many are asleep.
- A thread counts the time that it really spins on its core at one barrier, and not its switches or
  its time in the queue. The count carries over from turn to turn, and starts afresh at each barrier.
- A thread sleeps when its count reaches the limit, unless the barrier opens at that very moment.
- A sleeper holds nobody up. It leaves its core and the queue, but still counts in that core's load
  when a job is placed.
- When the barrier opens, each sleeper joins the back of its own core's queue, and interrupts nobody.
  It pays for a switch when it next starts, even if the core stayed idle. The last barrier wakes nobody.
- Threads that wake on one core at the same time join in the order of their jobs' lines.
- Of the things that happen at one time, barriers open and jobs finish first, then threads fall asleep,
  then sleepers wake, then jobs arrive, and then timers tick.

The report
- Shares are rounded to a tenth of a percent, so they may not add up to 100. The times always do.
- A time is rounded to the nearest, and a half goes up. It has exactly `--decimals` decimals, and no
  point if that's 0. The heading isn't rounded, and nor is the "Spin limit" column.
- The one exception is a "Core time" column that wouldn't then add up. Its useful time and its total
  are still the nearest. As few of spinning, switching and idle as it takes are rounded the other way:
  those closest to a half. In a tie, the higher row gets the larger figure.
- Other figures that agree exactly may not once they're rounded, such as the total and the cores times
  the last finish, or the jobs' spinning and its sum.
- The shares, the mean turnaround and "Jobs done sooner" come from the exact times, so a job can be
  done sooner though its two finishes print alike.
- The line and the two columns about sleeping appear if any job has a limit, even if nobody sleeps.
  They don't if every line overrides `--spin` with `spin=forever`.
- "Independent sleeps" counts each thread that falls asleep, at the last barrier too.
- The mean turnaround is rounded down to a microsecond.
- `--matrix` draws "no jobs" whenever the last job leaves the matrix and none has arrived to follow it.
- `--matrix` draws the same pictures with any number of decimals, even if two then show the same time.
