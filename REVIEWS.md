# Reviews

## 2027-01-07, at c5c7aeb
**No bug found.**

### What was tried
- The built command against a separate model in Python, which follows NOTES.md and steps independent
  scheduling a microsecond at a time. On 59,000 random worlds of 1 to 64 cores, with ties, free
  switches and mixed spin limits, every finish, spin, sleep count and core time agreed. Each was run
  again with `-d` 3, 4 or 5, and its columns still added up. The pictures agreed on 11,000 more.
- 51,000 worlds stretched to end just before or just after 1,000 years. Each was answered exactly, or
  rightly refused.
- Some 50 spellings of a time, mistyped ranges, wrong options, byte-order marks, mixed line endings,
  control codes and wide characters in names, the same jobs twice, a file cut short, a link, a pipe,
  a full disk, and the report piped back in.
- Large runs: 10,000 jobs at once, 1,000 with `--matrix`, and single jobs of up to 30 days.

### For the owner to decide
Each of these follows README.md or NOTES.md, but could mislead or hold up a user.

1. **Equal useful times can print differently.** `season.jobs --spin 1ms -d 0` prints useful time as
   396 under gang scheduling and 395 under independent scheduling, though both are 395.526. A reader
   may think that one did less work. The ticket asks for the nearest, and the program departs from it
   so that a column adds up. This is the open question in NOTES.md.
2. **Fractions of a microsecond are dropped from WORK without a warning, at every barrier.**
   `a 8 0s 1000000000 1900ns` needs 1,900 s, and is reported as 1,000 s. `1100ns..1900ns` shows no
   spinning at all. The options refuse such fractions, and only NOTES.md says that jobs don't.
3. **Threads never change cores, so rows that would fit side by side may never merge.** Give
   `a 8 0s 1 60s`, `b 8 0s 1 1s`, `c 8 0s 1 60s` and `d 8 0s 1 1s`, in that order, on 16 cores. From
   2 s on, a and c take turns on the same eight cores while the other eight are idle. They finish at
   121 s under both schedulers, where moving one of them would give about 61 s.
4. **One short job can leave another sleeping for the rest of its run.** With `--spin 50us`,
   `a 16 0s 100000 1ms` never sleeps, and finishes at 100 s. Add `b 16 1s 1 1ms`, and under
   independent scheduling a sleeps 792,015 times and finishes at 109.9 s, since a waking thread's
   switch outlasts its partners' limit. Every sleep is simulated, so the command slows down too. With
   `-c 64`, `a 64 0s 864000000 90us..100us spin=10us` takes 2 s alone, and with `b 64 1s 10 1ms` it
   was stopped after a minute, with no output.
5. **The time before the first arrival counts as idle.** `a 16 9h 1 1h`, from someone who means nine in
   the morning, fills the machine for its whole run, but is reported as 10% useful and 90% idle.
6. **Long runs are slow, and show no progress.** One job alone for 30 days (`a 64 0s 30 24h`, with
   `-c 64`) took 34 s. 2,000 jobs of `12 0s 60000 1ms` took 21 s, and 96 s with `tiny 1 0s 1 100h` too.

## 2027-01-07, at 69b9245
**No bug found.** This review looked where the one above didn't.

### What was tried
- Worlds of a realistic size, against a new model of NOTES.md that goes from event to event and skips
  no barrier. There were 10,600, with up to 500 jobs or 10,000 barriers, turns of up to half a second,
  and spin limits at or next to the switch, the turn and a job's longest wait. Every finish, and the
  independent spinning, sleeps and core times, agreed. So did the shares, the mean turnaround and
  "Jobs done sooner". Some 300 had too many turns for the gang model, and were checked without it.
- Builds from before `--decimals` and before `--spin`. On 1,500 random inputs each, with `--matrix`,
  today's output is the same byte for byte. The README's two reports and its picture are current.
- Interrupting the command as it reads or simulates, which leaves no report, and stopping and resuming it.
  A pager, a writer and a named pipe that each stall for two minutes. A terminal as input, and
  non-blocking or closed streams.
- Three million jobs, with LF and with CR alone. `--matrix` on 4,000 jobs at once, and 100,000 one-thread
  jobs at once. Times in days, years and ISO 8601, or with 23 decimals, and odd turns in the heading.

### For the owner to decide
These follow README.md and NOTES.md too.

1. **The order of the lines can decide which scheduler wins.** `season.jobs --spin 100us` gives a mean
   turnaround of 23.9 s for gang scheduling and 24.1 s for independent. Swap its last two lines, which
   both arrive at 5s, and it gives 25.1 s and 21.3 s. Of the 12 orders of the jobs that arrive
   together, independent scheduling has the lower mean in nine, and the README shows one of the other
   three. With no limit, gang scheduling wins in all 12, but delaying every arrival by 1ms moves the
   last independent finish from 61.3 s to 64.2 s. Nothing warns that a close result may be chance.
2. **An ordinary working day takes five minutes with `--spin`.** These 200 jobs never share a core. With
   `-c 64` they take 0.6 s, and with `--spin 100us` as well, 312 s, for 1.2 billion sleeps. That's the
   rate that the README gives, but analysts are likely to meet it.

       awk 'BEGIN { for (i = 0; i < 200; i++) print "j" i, 2 ^ (1 + i % 5), 144 * i "s 700000 500us..1ms" }'

3. **A sleep costs more beside many other jobs than the README says.** With `-c 64`,
   `a 2 0s 10000000 100us..1ms spin=10us` took 4.6 s. Beside 62 jobs of `s 1 0s 1 3h`, which share no
   core with it and take 0.8 s by themselves, it took 15 s. That's 1.5 s for a million sleeps, where
   the README gives 0.4 at most.
4. **Jobs that together outlast the clock aren't refused promptly.** Two lines of `a 16 0s 1 600y` can't
   finish in 1,000 years, but the command was stopped after 200 s with no message. Only a slip in the
   units is likely to give such input.
