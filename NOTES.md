# Notes

## Open questions
- **Can the machine have more than 64 cores?** The spec says "word-wide core masks". That's taken to
  mean one 64-bit word for each mask, so a larger machine is refused.
- **May a thread move to another core?** The spec doesn't say. Here it never does, under either
  scheduler. So two rows merge only if they have no core in common, and a job fills a hole only if
  the hole has all of the job's own cores.
- **What is "independent scheduling"?** Here each core takes turns among its own threads, by its own
  timer, and a thread at a barrier spins until its turn ends. Threads that slept at barriers would
  waste less than the report shows.

## Rules that must always hold
1. A job's threads always start and stop their turns together, under gang scheduling.
2. No core serves two threads at once.
3. Every occupied row gets a turn in each rotation. No arrival or merge puts a job's turn off.
4. Useful, spinning, switching and idle time add up exactly to the machine's total.
5. No thread passes a barrier before the slowest of its job gets there.
6. Every job finishes, having done exactly its work, and none runs before it arrives.
7. Gang scheduling leaves no easy room unused: no two rows could merge, and no waiting job would fit
   in a turn's holes.
