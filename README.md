# gang

Simulates gang scheduling, in which all the threads of a job take their turns together, and compares
it with letting each core schedule its own threads. It shows when each job would finish, and how much
time its threads would waste spinning at barriers.

    stet build
    tmp/main season.jobs

```text
6 jobs on 16 cores. A turn is 10ms, and a switch takes 100µs.
Times are in seconds. Spinning and core time are added up over the cores.

                                     Needs       Gang  Independent      Gang  Independent
Job           Threads   Arrives      alone     finish       finish  spinning     spinning
playoff-odds       16  0.000000   8.000000  23.240900    53.336368  6.420000   289.028484
pitching           10  0.000000  12.000000  31.303200    61.335552  6.048000   174.090344
bullpen             6  0.000000   6.000000  14.160600    24.993600  0.000000    28.334625
fielding            8  2.000000  10.000000  29.292000    32.915475  8.006000     9.607500
baserunning         4  5.000000  10.000000  31.292000    51.014475  0.000000    29.319675
scouting            1  5.000000  12.000000  26.201800    35.914900  0.000000     0.000000

Core time        Gang          Independent
useful     395.526000   79.0%   395.526000   40.3%
spinning    20.474000    4.1%   530.380628   54.0%
switching    4.084100    0.8%     7.467100    0.8%
idle        80.767100   16.1%    47.995104    4.9%
total      500.851200  100.0%   981.368832  100.0%

                       Gang  Independent
Last finish       31.303200    61.335552
Mean turnaround   23.915083    41.251728
Jobs done sooner          6            0
```

A job's turnaround runs from its arrival to its finish.

## Jobs
Give a file, or standard input, with a line for each job. `#` begins a comment.

    # NAME     THREADS  ARRIVAL  BARRIERS  WORK
    pitching   10       0s       12000     900us..1ms
    bullpen    6        1.5s     3000      2ms

Each thread computes for WORK and then waits at a barrier for the others, BARRIERS times over. A
range spreads the threads evenly from the fastest to the slowest. Times are written like `250us`,
`1.5s` or `1h30m`.

| Option | | Default |
|-|-|-|
| `-c`, `--cores N` | How many cores the machine has, from 1 to 64 | 16 |
| `-q`, `--quantum TIME` | How long a turn is | 10ms |
| `-s`, `--switch TIME` | How much of a turn a core loses if it changes threads | 100us |
| `-m`, `--matrix` | Draw the matrix each time that it changes | |

It exits with 1 for a mistake in the jobs, 2 for a wrong option or a file that can't be read, and 3
if the report couldn't be written.

## The two schedulers
**Gang scheduling** keeps a matrix, with a column for each core and a row for each turn. A job goes
in the fullest row that has room. Rows merge once they have no core in common, and a job also runs
in another row's turn if its cores are free there. `tmp/main season.jobs --matrix` draws such a job
with `+`:

```text
At 2.000000
  row 1  ################  playoff-odds
  row 2  ##########......  pitching
         ..........######  bullpen
  row 3  ########........  fielding
         ..........++++++  bullpen
```

**Independent scheduling** puts a job's threads on the least loaded cores, and each core then takes
turns among its threads by its own timer. NOTES.md has the finer rules of both.

A run's time depends on how many turns there are, and not on how many barriers. An hour of a crowded
64-core machine takes about a second. Many thousands of jobs waiting at once slow it further, since a
turn may try each of them in its holes.

## What's proved
- No two jobs share a core in a row of the matrix, or among those chosen for a turn.
- A job gets as many cores as it has threads, and is only chosen for a turn with all of them.
- A turn has every job of the row that's first in line, and then every other row moves up one place.
  No arrival, finish or merge drops a waiting job, or moves it back.
- No waiting job would fit, on its own cores, in the holes that a turn leaves.
- Under both schedulers, useful, spinning, switching and idle time add up exactly to the number of
  cores times the length of the run.

**Checked on every run,** under both schedulers: no core is booked twice for the same moment, and no
job finishes having run for less than its work.

**Only tested:** that the simulation runs the turns that the matrix chooses, that rows merge whenever
they can, and that each finishing time and each of the four totals is right. For those, both
schedulers are compared with a model that steps one microsecond at a time. Reading the jobs and
printing the report are only tested too.
