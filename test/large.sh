#!/bin/sh
# Runs large inputs through the built program on 64 cores, and adds up each report's columns.
set -eu

# Prints the two times on the report's line with this label, in units of their last decimal.
times_of() {
  sed -n "s/^$1 //p" report | sed 's/[0-9.]*%//g; s/\.//g'
}

# Checks that each scheduler's four kinds of time add up to its total, as they're printed.
adds_up() {
  for label in useful spinning switching idle total; do times_of "$label"; done | awk '
    NR <= 4 { gang += $1; independent += $2 }
    END { exit !(NR == 5 && gang == $1 && independent == $2) }
  '
}

wrong() {
  echo "$1 is wrong"
  tail -n 12 report
  exit 1
}

# Checks that the report has every job, that both schedulers did the work that was asked for, given
# in microseconds, and that their four kinds of time make up all that the cores had. A third
# argument is a spin limit.
check() {
  "$PROGRAM" --cores 64 ${3:+--spin "$3"} "$1" > report
  [ "$(grep -c '^job[0-9]' report)" -eq "$(wc -l < "$1")" ] || wrong "$1: the list of jobs"
  adds_up || wrong "$1: a column's sum"
  echo $(times_of useful) $(times_of total) $(times_of 'Last finish') | awk -v work="$2" '
    END { exit !(NF == 6 && $1 == work && $2 == work && $3 == 64 * $5 && $4 == 64 * $6) }
  ' || wrong "$1: the useful time or the total"
}

# Eight models of ten minutes each, with a barrier every millisecond.
awk 'BEGIN { for (i = 1; i <= 8; i++) print "job" i, 8 * i, 30 * i "s 600000 1ms" }' > models
check models $((288 * 600000 * 1000))

# A whole day, with a barrier every 100 microseconds.
echo 'job1 64 0s 864000000 100us' > day
check day $((64 * 864000000 * 100))

# 64,000 jobs of every width, one after another.
awk 'BEGIN { for (i = 0; i < 64000; i++) print "job" i, 1 + i * 37 % 64, 100 * i "ms 20 2ms" }' > stream
check stream $((1000 * 2080 * 20 * 2000))

# The same jobs, with one decimal. The columns still add up.
"$PROGRAM" --cores 64 --decimals 1 stream > report
listed=$(grep -cE '^job[0-9]+ +[0-9]+( +[0-9]+\.[0-9])+$' report || true)
[ "$listed" -eq 64000 ] || wrong "stream: the rounded list of jobs"
adds_up || wrong "stream: a rounded column's sum"

# 10,000 jobs at once, each of which leaves holes that no other can fill.
awk 'BEGIN { for (i = 0; i < 10000; i++) print "job" i, "33 0s 1 500ms" }' > backlog
check backlog $((10000 * 33 * 500000))

# Eight models of a minute each, whose threads sleep millions of times.
sed 's/s 600000 /00ms 60000 /' models > sleepers
check sleepers $((288 * 60000 * 1000)) 100us

# The 10,000 jobs again, with threads that sleep as soon as they have to wait.
check backlog $((10000 * 33 * 500000)) 0s
