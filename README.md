# gang

Simulates gang scheduling, in which all the threads of a job take their turns together, and compares
it with letting each core schedule its own threads. It shows when each job would finish, and how much
time its threads would waste spinning at barriers.

    stet build
    tmp/main season.jobs

```text
6 jobs on 16 cores. A turn is 10ms, and a switch takes 100µs.
Times are in seconds. Spinning and core time are added up over the cores.

                                     Needs       Gang  Independent      Gang  Independent
Job           Threads   Arrives      alone     finish       finish  spinning     spinning
playoff-odds       16  0.000000   8.000000  23.240900    53.336368  6.420000   289.028484
pitching           10  0.000000  12.000000  31.303200    61.335552  6.048000   174.090344
bullpen             6  0.000000   6.000000  14.160600    24.993600  0.000000    28.334625
fielding            8  2.000000  10.000000  29.292000    32.915475  8.006000     9.607500
baserunning         4  5.000000  10.000000  31.292000    51.014475  0.000000    29.319675
scouting            1  5.000000  12.000000  26.201800    35.914900  0.000000     0.000000

Core time        Gang          Independent
useful     395.526000   79.0%   395.526000   40.3%
spinning    20.474000    4.1%   530.380628   54.0%
switching    4.084100    0.8%     7.467100    0.8%
idle        80.767100   16.1%    47.995104    4.9%
total      500.851200  100.0%   981.368832  100.0%

                       Gang  Independent
Last finish       31.303200    61.335552
Mean turnaround   23.915083    41.251728
Jobs done sooner          6            0
```

A job's turnaround runs from its arrival to its finish.

Those threads spin for as long as it takes. Many real models spin briefly and then sleep, which
closes most of the gap on the same morning:

    tmp/main season.jobs --spin 100us

```text
6 jobs on 16 cores. A turn is 10ms, and a switch takes 100µs.
Times are in seconds. Spinning and core time are added up over the cores.
Under independent scheduling, a thread sleeps once it has spun for its job's limit.

                                     Needs       Gang  Independent      Gang  Independent      Spin  Independent
Job           Threads   Arrives      alone     finish       finish  spinning     spinning     limit       sleeps
playoff-odds       16  0.000000   8.000000  23.240900    27.571558  6.420000     5.915127  0.000100        58426
pitching           10  0.000000  12.000000  31.303200    35.062111  6.048000     8.630574  0.000100        58821
bullpen             6  0.000000   6.000000  14.160600    19.077800  0.000000     1.188466  0.000100        10404
fielding            8  2.000000  10.000000  29.292000    18.362745  8.006000     1.389262  0.000100        13643
baserunning         4  5.000000  10.000000  31.292000    30.416825  0.000000     2.107713  0.000100        19601
scouting            1  5.000000  12.000000  26.201800    26.015086  0.000000     0.000000  0.000100            0

Core time        Gang          Independent
useful     395.526000   79.0%   395.526000   70.5%
spinning    20.474000    4.1%    19.231142    3.4%
switching    4.084100    0.8%    17.787200    3.2%
idle        80.767100   16.1%   128.449434   22.9%
total      500.851200  100.0%   560.993776  100.0%

                       Gang  Independent
Last finish       31.303200    35.062111
Mean turnaround   23.915083    24.084354
Jobs done sooner          3            3
```

Don't read much into so close a result: **the order of the lines can decide the winner.** Jobs that
arrive together are taken in the order given. Swap the last two, which both arrive at 5s, and gang
scheduling is no longer ahead on mean turnaround, by 23.9 s to 24.1 s, but behind, by 25.1 s to 21.3 s.
So try such lines in other orders before you choose a scheduler.

## Jobs
Give a file, or standard input, with a line for each job. `#` begins a comment.

    # NAME     THREADS  ARRIVAL  BARRIERS  WORK
    pitching   10       0s       12000     900us..1ms
    bullpen    6        1.5s     3000      2ms         spin=50us

Each thread computes for WORK and then waits at a barrier for the others, BARRIERS times over. A
range spreads the threads evenly from the fastest to the slowest. Times are written like `250us`,
`1.5s` or `1h30m`. A line may end in `spin=TIME` or `spin=forever`, which overrides `--spin`.

WORK, at both ends of its range, and `spin=` have to be whole microseconds, as the options' times do.
So `2000ns` and `0.003ms` are fine, and `1900ns` is refused, as is any fraction, however small. ARRIVAL
is rounded down to a microsecond, since what it loses is lost only once.

| Option | | Default |
|-|-|-|
| `-c`, `--cores N` | How many cores the machine has, from 1 to 64 | 16 |
| `-q`, `--quantum TIME` | How long a turn is | 10ms |
| `-s`, `--switch TIME` | How much of a turn a core loses if it changes threads | 100us |
| `--spin TIME` | How long a thread spins at a barrier before it sleeps, from 0s to 1,000 years | forever |
| `-m`, `--matrix` | Draw the matrix each time that it changes | |
| `-d`, `--decimals N` | How many decimals a time is printed with, from 0 to 6 | 6 |

A time is rounded to the nearest, and a half goes up. But a "Core time" column always adds up to its
total, so where the nearest times wouldn't, one or two of spinning, switching and idle are rounded the
other way. The two useful times always print alike. The heading and the spin limits aren't rounded.

It exits with 1 for a mistake in the jobs, 2 for a wrong option or a file that can't be read, and 3
if the report couldn't be written.

Jobs that wouldn't finish within 1,000 years count as a mistake. Once every line has been read, they're
refused at once, with nothing on standard output, if a job's arrival plus its "Needs alone" is more
than that. So they are if threads times "Needs alone", added up over the jobs, is more than the cores
times 1,000 years. Any other run that outlasts the clock is only refused on reaching its end, which can
take a day or more.

## The two schedulers
**Gang scheduling** keeps a matrix, with a column for each core and a row for each turn. A job goes
in the fullest row that has room. Rows merge once they have no core in common, and a job also runs
in another row's turn if its cores are free there. `tmp/main season.jobs --matrix` draws such a job
with `+`:

```text
At 2.000000
  row 1  ################  playoff-odds
  row 2  ##########......  pitching
         ..........######  bullpen
  row 3  ########........  fielding
         ..........++++++  bullpen
```

**Independent scheduling** puts a job's threads on the least loaded cores, and each core then takes
turns among its threads by its own timer. A thread that has spun at one barrier for its job's limit
sleeps, which frees its core. When the barrier opens, it joins the back of that core's queue. Under
gang scheduling nobody sleeps. NOTES.md has the finer rules of both.

## How long a run takes
A run's time depends on how many turns there are. An hour of a crowded 64-core machine takes about
three seconds, and a day of one job alone about one. Those are simulated hours: independent scheduling
can stretch four one-minute jobs with a barrier every 10us over 15 hours. Time also grows with the
square of the number of jobs that wait at once, so 10,000 of them can take 40 seconds.

While a job has its cores to itself, it's about as quick as if it never slept, and its figures are
still exact. That holds whatever runs on the other cores, and once the jobs that shared its cores have
finished. These were measured on 64 cores:

| Jobs with cores of their own | Limit | Sleeps | Time |
|-|-|-:|-:|
| Eight hours of `a 32 0s 28800000 500us..1ms` | 100us | 634 million | 0.3 s |
| A working day of 200 shorter ones, of 2 to 32 threads | 100us | 1.2 billion | 0.4 s |
| `a 64 0s 864000000 90us..100us`, disturbed by `b 64 1s 10 1ms` | 10us | 28 billion | 1 s |
| `a 2 0s 10000000 100us..1ms`, beside 62 one-thread jobs of three hours | 10us | 10 million | 0.5 s |

While a job shares any of its cores, even with a thread that's asleep, each of its sleeps is
simulated. So the run takes longer the more barriers it has, and the more jobs are on the cores at
once. A million such sleeps took from 0.1 to 1.5 seconds in these runs, all but the first on 64 cores:

| Jobs that share cores | Limit | Sleeps | Time |
|-|-|-:|-:|
| The sample morning | 100us | 161,000 | 0.03 s |
| Two of `a 64 0s 100000 100us..1ms` | 10us | 13 million | 2.5 s |
| Two of `a 2 0s 5000000 100us..1ms` on the same cores, beside 62 one-thread jobs | 10us | 10 million | 15 s |
| A crowded hour: eight of 8 to 64 threads, each with 600,000 barriers 1ms apart | 100us | 153 million | 18 s |

At that rate, a day of two 64-thread jobs that sleep at a barrier every 100us would take hours.

## What's proved
**The matrix,** after every change to it (src/matrix.stet and src/row.stet):
- A job is in one row only, on cores that the machine has. No two jobs of a row share a core.
- No row is empty, and no two rows could merge.
- A job that's taken out is gone. No arrival, finish or merge drops another job, or moves it back.

**A whole run of gang scheduling,** by the loop that the command runs (src/gang.stet, with the rules
in src/history.stet):
- A job that runs in a turn has arrived, and its threads start and stop together, on a core each.
- No core serves two threads at once.
- A job is in the matrix at every turn that begins between its arrival and its finish, and at no other.
- Every occupied row gets a turn in each rotation: a job with n rows ahead of its own waits n turns at
  most, whatever arrives, finishes or merges meanwhile. No turn is longer than the quantum.
- A job that runs in a turn loses one switch at most, and then keeps its cores for the rest of the
  quantum, unless it finishes first.
- No waiting job would fit, on its own cores, in the holes that a turn leaves.
- Every job finishes, having run for exactly as long as its slowest thread needs.

**The accounts,** under both schedulers (src/ledger.stet and src/main.stet):
- Useful, spinning, switching and idle time add up exactly to the machine's number of cores times the
  last job's finish.
- Each turn that a scheduler records counts in full, as switching or as its own job's running time.
  Each sleep that it records counts once, for its own job. If it records turns as repeating, they and
  their sleeps count once for each repeat.
- A job's finish is the end of its last recorded turn. Its useful time is its threads' work, and the
  rest of its running time is spinning.

**Two steps of sleeping,** for a job that shares a core under independent scheduling (src/team.stet):
- A running thread works until it reaches its barrier, and only then spins. It's due to sleep just
  when it has spun for its limit. That it does sleep then is only tested.
- No thread falls asleep once its barrier is due to open. Finding that time is only tested.

**Rounding,** to any number of decimals (src/rounding.stet and src/report.stet):
- Rounding a single time gives the nearest, and a half goes up.
- In a "Core time" column, useful time and the total are the nearest, and the four rounded times add
  up to that total. Each is less than one unit of its last place from the exact time, and is the
  nearest if the nearest times add up.
- Rounding to six decimals changes no time.

**Where the proofs stop.** They cover runs that reach their end. They don't rule out a crash, or a
run that's wrongly refused as longer than 1,000 years. Nothing is proved about when independent
scheduling runs, stops or wakes a thread. The schedulers, the accounts and rounding are proved apart
from one another, so it's only tested that the right figures pass between them and into the report.

**Checked on every run,** so that the command would crash and print no report if one were broken:
- No core is given two threads at the same moment.
- No job finishes with its threads having run, in all, for less than their work.
- Under independent scheduling, no job that shares a core carries on past a barrier with one of its
  threads left asleep.

**Only tested:**
- Which row and cores a job gets, who fills a hole, when a turn begins, and when a core pays for a
  switch. So each finishing time, and how the total splits, is only tested too, as is the rest
  of independent scheduling. Both schedulers are compared with a model that steps one microsecond at a
  time (src/model.tests). Its worlds have up to 90 jobs on up to 64 cores, or a few jobs with
  hundreds of barriers each.
- That no thread passes a barrier early, and that a gang never spins for an absent partner. Beside
  the model, an audit replays both schedulers a barrier at a time (src/audit.tests), on jobs with
  thousands of barriers and turns from milliseconds to hours.
- That no thread spins for longer than its limit or sleeps before it, that a sleeper uses no core, and
  that no core is idle while one of its threads is awake. The model has these rules, and the audit
  checks them by itself, on jobs with up to hundreds of barriers.
- All of how a job sleeps while it has its cores to itself (src/solo.stet), and that skipping its
  repeats changes no figure. The model and the audit cover it, with other jobs arriving at any moment.
  Another test bounds the steps that it takes, on jobs with up to a trillion barriers.
- That spin limits change nothing under gang scheduling, and that a limit that's never reached changes
  no time. That jobs without limits run no slower than before there were any was only measured.
- That a range of work is spread evenly over the threads. It's proved only that each thread's work is
  in the range, and that one has the top of it.
- That a run is refused just if it would outlast the clock, and which runs are refused at once.
- The shares, the mean turnaround and "Jobs done sooner".
- Writing a rounded time as digits, which of a column's times go the other way, that the two useful
  times print alike, and that `--decimals` changes nothing but the times. One test compares rounded
  reports with exact ones, word by word.
- That WORK and `spin=` are read exactly as written, or refused.
- Reading the options and the jobs, and printing the matrix and the report. One test reads the printed
  times back, and adds them up. Another finds each job's arrival and finish in the pictures.
