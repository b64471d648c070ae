# gang

This command helps you choose how a shared machine should schedule jobs that have many threads. You
describe the jobs, and it simulates two schedulers and reports when each job would finish under each.

It's meant for jobs whose threads often meet at a *barrier*, which is a point where each thread has to
wait until all the others have reached it. A waiting thread *spins*, which means that it keeps its core
busy and gets nothing done.

- **Gang scheduling** starts and stops all of a job's threads together, so none spins for a partner
  that isn't running.
- **Independent scheduling** lets each core take turns among its own threads, whatever the other cores
  are doing.

## Running it
The file season.jobs describes a busy morning for a baseball league's analysts. From this folder, build
the command and run it on that file:

    stet build
    tmp/main season.jobs

```text
6 jobs on 16 cores. A turn is 10ms, and a switch takes 100µs.
Times are in seconds. Spinning and core time are added up over the cores.

                                     Needs       Gang  Independent      Gang  Independent
Job           Threads   Arrives      alone     finish       finish  spinning     spinning
playoff-odds       16  0.000000   8.000000  23.240900    53.336368  6.420000   289.028484
pitching           10  0.000000  12.000000  31.303200    61.335552  6.048000   174.090344
bullpen             6  0.000000   6.000000  14.160600    24.993600  0.000000    28.334625
fielding            8  2.000000  10.000000  29.292000    32.915475  8.006000     9.607500
baserunning         4  5.000000  10.000000  31.292000    51.014475  0.000000    29.319675
scouting            1  5.000000  12.000000  26.201800    35.914900  0.000000     0.000000

Core time        Gang          Independent
useful     395.526000   79.0%   395.526000   40.3%
spinning    20.474000    4.1%   530.380628   54.0%
switching    4.084100    0.8%     7.467100    0.8%
idle        80.767100   16.1%    47.995104    4.9%
total      500.851200  100.0%   981.368832  100.0%

                       Gang  Independent
Last finish       31.303200    61.335552
Mean turnaround   23.915083    41.251728
Jobs done sooner          6            0
```

## Reading the report
The first table has a line for each job. **Needs alone** is how long the job would take if it had the
machine to itself, and lost no time in getting on its cores. A **finish** is counted from time 0, and
**spinning** is added up over the job's threads. Even a gang spins, if some of its threads have less to
do than others.

The second table divides all of the cores' time into four kinds:
- **Useful** time is spent on the jobs' own work, so it's the same under both schedulers.
- **Spinning** is spent waiting at barriers.
- **Switching** is what a core loses when it changes from one thread to another.
- **Idle** time is when a core has no thread on it.

They add up to the total, which is the number of cores times that scheduler's last finish.

The third table sums up. A job's **turnaround** runs from its arrival to its finish, and **Jobs done
sooner** counts the jobs that finish earlier under that scheduler than under the other. Here, gang
scheduling is sooner for all six, since independent scheduling spends over half of its time spinning.

## Letting threads sleep
Those threads spin for as long as it takes. Many real models spin briefly and then *sleep*, which frees
the core until the barrier opens. `--spin` sets that limit, and the report then also shows each job's
limit and how many times its threads slept. Threads only sleep under independent scheduling.

    tmp/main season.jobs --spin 100us

That closes most of the gap on the same morning, and the report now ends like this:

```text
                       Gang  Independent
Last finish       31.303200    35.062111
Mean turnaround   23.915083    24.084354
Jobs done sooner          3            3
```

Don't read much into so close a result: **the order of the lines can decide the winner.** Jobs that
arrive together are taken in the order given. Swap the last two, which both arrive at 5s, and gang
scheduling is no longer ahead on mean turnaround, by 23.9 s to 24.1 s, but behind, by 25.1 s to 21.3 s.
So try such lines in other orders before you choose a scheduler.

## Describing your own jobs
Give the command a file, or standard input, with a line for each job. `#` begins a comment.

    # NAME     THREADS  ARRIVAL  BARRIERS  WORK
    pitching   10       0s       12000     900us..1ms
    bullpen    6        1.5s     3000      2ms         spin=50us

Each thread computes for WORK and then waits at a barrier for the others, BARRIERS times over. A
range spreads the threads evenly from the fastest to the slowest. A line may end in `spin=TIME` or
`spin=forever`, which overrides `--spin`.

Times are written like `250us`, `1.5s` or `1h30m`. ARRIVAL is rounded down to a microsecond. Every other
time has to be whole microseconds, so `2000ns` and `0.003ms` are fine, and `1900ns` is refused.

| Option | What it does | Default |
|-|-|-|
| `-c`, `--cores N` | Sets how many cores the machine has, from 1 to 64 | 16 |
| `-q`, `--quantum TIME` | Sets how long a turn is | 10ms |
| `-s`, `--switch TIME` | Sets how much of a turn a core loses if it changes threads | 100us |
| `--spin TIME` | Sets how long a thread spins at a barrier before it sleeps, from 0s to 1,000 years | forever |
| `-m`, `--matrix` | Draws gang scheduling's matrix each time that it changes | |
| `-d`, `--decimals N` | Sets how many decimals a time is printed with, from 0 to 6 | 6 |

A printed time is rounded to the nearest, and a half goes up. But a "Core time" column always adds up,
so where the nearest times wouldn't, one or two of spinning, switching and idle are rounded the other
way. The heading and the spin limits aren't rounded.

The command exits with 1 for a mistake in the jobs, 2 for a wrong option or a file that can't be read,
and 3 if the report couldn't be written.

Jobs that wouldn't finish within 1,000 years, under either scheduler, count as a mistake. Once every
line has been read, they're refused at once, with nothing on standard output, if a job's arrival plus
its "Needs alone" is more than that. So they are if threads times "Needs alone", added up over the jobs,
is more than the cores times 1,000 years. Any other such run is only refused when it has simulated the
1,000 years, which can take a day or more.

## How the schedulers work
Gang scheduling keeps a matrix, with a column for each core and a row for each turn. A job goes in the
fullest row that has room, and rows merge once they have no core in common. A job also fills a hole in
another row's turn if all of its cores are free there. `tmp/main season.jobs --matrix` draws such a job
with `+`:

```text
At 2.000000
  row 1  ################  playoff-odds
  row 2  ##########......  pitching
         ..........######  bullpen
  row 3  ########........  fielding
         ..........++++++  bullpen
```

Independent scheduling puts a job's threads on the least loaded cores, and each core then takes turns
among its threads by its own timer. When a sleeping thread's barrier opens, it joins the back of its
core's queue. NOTES.md has the finer rules of both schedulers.

## Three results that may surprise you
**Threads never change cores, so two jobs can take turns on the same cores while others sit idle.**
Here, `b` and `d` are done after 2 s, but `a` and `c` go on sharing eight of the 16 cores. They finish at 121 s
under both schedulers, though each needs only 60 s.

    printf 'a 8 0s 1 60s\nb 8 0s 1 1s\nc 8 0s 1 60s\nd 8 0s 1 1s\n' | tmp/main --matrix -d 1

**The total runs from time 0, so the time before the first arrival counts as idle.** This job fills the
machine for its whole hour, but it arrives at 9h, so the report says 10% useful and 90% idle. To avoid
that, count the arrivals from the first one.

    echo 'a 16 9h 1 1h' | tmp/main -d 0

**With a spin limit below the switch, one short job can leave another sleeping at every barrier for the
rest of its run.** A thread that wakes has to pay for a switch, and its partners give up and sleep before
it catches up. By itself, `a` never sleeps, and finishes at 100 s. Once `b` has disturbed it, it sleeps
792,015 times under independent scheduling, and finishes at 109.9 s.

    printf 'a 16 0s 100000 1ms\nb 16 1s 1 1ms\n' | tmp/main --spin 50us

## How long a run takes
A simulated hour of a crowded 64-core machine takes about three seconds, and a day of one job about one.
The time grows with the number of turns, and with the square of the number of jobs that wait at once.

Sleeping adds next to nothing while a job has its cores to itself. While it shares any of them, even with
a thread that's asleep, a million sleeps take from 0.1 to 1.5 seconds. So that crowded hour takes about
20 seconds with `--spin 100us`, and a crowded day with a barrier every 100us could take hours.

## What's proved, and what's only tested
These are **proved** for every run that reaches its end:
- Under gang scheduling, a job's threads start and stop together, and no core serves two at once. No
  job runs before it arrives, and each runs for exactly as long as its slowest thread needs.
- Every occupied row gets a turn in each rotation, whatever arrives, finishes or merges. A job loses one
  switch at most, and then keeps its cores for the rest of the turn, unless it finishes first.
- A job is in just one row at every turn that begins between its arrival and its finish. No row is empty,
  no two rows could merge, and no waiting job would fit, on its own cores, in a turn's holes.
- Under both schedulers, each turn that's recorded counts in full, as switching or as its own job's time,
  and each recorded sleep counts once. The four kinds of core time add up exactly to the total.
- A rounded time is the nearest, except that spinning, switching or idle may be off by less than one in
  its last place where a column needs that to add up. A rounded column always does add up.
- For a job that shares a core, a thread is due to sleep just when it has spun for its limit, and doesn't
  fall asleep once its barrier is due to open. Finding when it opens, and acting on time, are only tested.

The proofs don't rule out a crash. Three more rules are **checked on every run**, which would crash and
print no report if one were broken. No core is given two threads at once, no job finishes having run for
less than its work, and no job that shares a core passes a barrier with a thread left asleep.

Everything else is **only tested**:
- Which row and cores a job gets, when a core pays for a switch, and the rest of independent scheduling
  are only tested, and so every finishing time is too. Both schedulers are compared with a model that
  steps one microsecond at a time (src/model.tests).
- An audit replays longer runs (src/audit.tests). It checks that no thread passes a barrier early, and
  that threads sleep and wake on time. Another test checks that a gang never spins for an absent partner.
- Reading the jobs and options, spreading a range of work, refusing runs of over 1,000 years, and working
  out the shares and the third table are only tested. So is passing the right figures from the schedulers
  to the accounts, and printing them (src/command).

To check all of this, run `stet prove`, and then `stet test --scripts`.
