# Notes

## Rules that must always hold
1. No core serves two threads at once.
2. Every job finishes, having done exactly its WORK as written, and none runs before it arrives.
3. No thread passes a barrier before the slowest of its job gets there.
4. Under gang scheduling, a job's threads always start and stop their turns together.
5. A job is in exactly one row of the matrix from the first turn after its arrival until it finishes,
   on cores that the machine has.
6. Every occupied row gets a turn in each rotation. No arrival or merge puts a job's turn off, and
   only its own finish cuts it short.
7. Gang scheduling leaves no easy room unused: no two rows could merge, and no waiting job would fit
   in a turn's holes.
8. Under independent scheduling, a thread sleeps just when it has spun at one barrier for its limit,
   unless the barrier opens at that very moment. It then uses no core, and wakes when the barrier
   opens. No core is idle while one of its threads is awake and unfinished.
9. While a job has its cores to itself, it costs about as much to simulate as if it never slept, and
   every figure stays exact.
10. Useful, spinning, switching and idle time add up exactly to the machine's total, and do as printed
    too. A printed time is less than one unit of its last place from the exact time, so with six
    decimals it's exact. The two useful times always print alike.
11. `--decimals` only changes how times are printed. The simulation, the pictures, the shares, the mean
    turnaround and "Jobs done sooner" all come from the exact times.

## Other rules
Input
- A line ends in LF, CR LF or a CR alone.
- Jobs may be in any order, and may share a name.
- A job with more threads than the machine has cores is refused, and so is input with no jobs.
- WORK has to be at least a microsecond. A job with one thread computes for the top of its range.
- A range has exactly two dots. `1ms...5s` and `1ms.1500us` are refused, and not read as fractions.
- In WORK and `spin=`, as in the options, a time in several units is refused if one of its parts has a
  fraction of a nanosecond, even where the parts add up to whole microseconds.
- `spin=` has the same range as `--spin`, but only a job's line can say `forever`.

Both schedulers
- A job's threads take the least loaded cores on offer, and the lower core wins a tie. The slowest
  thread is on the highest of them. A sleeper still counts in its core's load.
- A core pays for a switch whenever it starts a thread that it wasn't just running, even if it was
  idle. So a sleeper always pays for one when it next starts.
- A job finishes when its last thread reaches the last barrier. Until then the others wait, as at
  any barrier.

Gang scheduling
- The matrix only changes between turns. A job that arrives during a turn waits for its end, and the
  cores of one that finishes are idle until then. A turn ends early once all its jobs have finished.
- Of rows that are equally full, a job takes the one whose turn is sooner.
- A new row joins the back of the line, behind the one that has just run.
- A merged row takes the earlier of its two places in the line.
- If several jobs could fill a hole, it goes to the one whose own turn is soonest.

Independent scheduling
- Each core's timer ticks once a quantum, and core c of n is c/n of a quantum behind core 0.
- At a tick, the thread goes to the back of its core's queue, unless it hasn't yet run since its switch.
- A tick costs nothing on a core that has only one thread awake, however many are asleep.
- A core that's freed starts its next thread at once, and that turn lasts until the next tick.
- A thread counts the time that it really spins on its core at one barrier, and not its switches or
  its time in the queue. The count carries over from turn to turn, and starts afresh at each barrier.
- A thread that wakes interrupts nobody. Those that wake on one core at the same time join its queue
  in the order of their jobs' lines.
- The last barrier wakes nobody, but a sleep there counts in "Independent sleeps".
- Of the things that happen at one time, barriers open and jobs finish first, then threads fall asleep,
  then sleepers wake, then jobs arrive, and then timers tick.

The report
- A time has exactly `--decimals` decimals, and no point if that's 0.
- Where a "Core time" column has to be made to add up, its total is still the nearest. As few times as
  it takes are rounded the other way: those closest to a half. In a tie, the higher row gets the larger
  figure.
- Other figures that agree exactly may not once they're rounded, such as the total and the cores times
  the last finish, or the jobs' spinning and its sum. Two pictures may show the same time, and a job
  can be done sooner though its two finishes print alike.
- Shares are rounded to a tenth of a percent, so they may not add up to 100.
- The mean turnaround is rounded down to a microsecond.
- The line and the two columns about sleeping appear just if some job has a limit, even if nobody
  sleeps. So they don't if every line overrides `--spin` with `spin=forever`.
- `--matrix` draws "no jobs" whenever the last job leaves the matrix and none has arrived to follow it.
