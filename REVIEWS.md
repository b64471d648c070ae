# Reviews

## 2027-01-07, at c5c7aeb
**No bug found.**

### What was tried
- The built command against a separate model in Python, which follows NOTES.md and steps independent
  scheduling a microsecond at a time. On 59,000 random worlds of 1 to 64 cores, with ties, free
  switches and mixed spin limits, every finish, spin, sleep count and core time agreed. Each was run
  again with `-d` 3, 4 or 5, and its columns still added up. The pictures agreed on 11,000 more.
- 51,000 worlds stretched to end just before or just after 1,000 years. Each was answered exactly, or
  rightly refused.
- Some 50 spellings of a time, mistyped ranges, wrong options, byte-order marks, mixed line endings,
  control codes and wide characters in names, the same jobs twice, a file cut short, a link, a pipe,
  a full disk, and the report piped back in.
- Large runs: 10,000 jobs at once, 1,000 with `--matrix`, and single jobs of up to 30 days.

### For the owner to decide
Each of these follows README.md or NOTES.md, but could mislead or hold up a user.

1. **Equal useful times can print differently.** `season.jobs --spin 1ms -d 0` prints useful time as
   396 under gang scheduling and 395 under independent scheduling, though both are 395.526. A reader
   may think that one did less work. The ticket asks for the nearest, and the program departs from it
   so that a column adds up. This is the open question in NOTES.md.
2. **Fractions of a microsecond are dropped from WORK without a warning, at every barrier.**
   `a 8 0s 1000000000 1900ns` needs 1,900 s, and is reported as 1,000 s. `1100ns..1900ns` shows no
   spinning at all. The options refuse such fractions, and only NOTES.md says that jobs don't.
3. **Threads never change cores, so rows that would fit side by side may never merge.** Give
   `a 8 0s 1 60s`, `b 8 0s 1 1s`, `c 8 0s 1 60s` and `d 8 0s 1 1s`, in that order, on 16 cores. From
   2 s on, a and c take turns on the same eight cores while the other eight are idle. They finish at
   121 s under both schedulers, where moving one of them would give about 61 s.
4. **One short job can leave another sleeping for the rest of its run.** With `--spin 50us`,
   `a 16 0s 100000 1ms` never sleeps, and finishes at 100 s. Add `b 16 1s 1 1ms`, and under
   independent scheduling a sleeps 792,015 times and finishes at 109.9 s, since a waking thread's
   switch outlasts its partners' limit. Every sleep is simulated, so the command slows down too. With
   `-c 64`, `a 64 0s 864000000 90us..100us spin=10us` takes 2 s alone, and with `b 64 1s 10 1ms` it
   was stopped after a minute, with no output.
5. **The time before the first arrival counts as idle.** `a 16 9h 1 1h`, from someone who means nine in
   the morning, fills the machine for its whole run, but is reported as 10% useful and 90% idle.
6. **Long runs are slow, and show no progress.** One job alone for 30 days (`a 64 0s 30 24h`, with
   `-c 64`) took 34 s. 2,000 jobs of `12 0s 60000 1ms` took 21 s, and 96 s with `tiny 1 0s 1 100h` too.
