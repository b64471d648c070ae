#!/bin/sh
# Runs large inputs through the built program on 64 cores, and adds up each report's columns.
set -eu

# Checks that the report has every job, that both schedulers did the work that was asked for, given
# in microseconds, and that their four kinds of time make up all that the cores had. A third
# argument is a spin limit.
check() {
  "$PROGRAM" --cores 64 ${3:+--spin "$3"} "$1" > report
  awk -v jobs="$(wc -l < "$1")" -v work="$2" '
    function micros(text) { sub(/\./, "", text); return text + 0 }
    /^job[0-9]/ { listed++ }
    /^useful / { did_work = micros($2) == work && micros($4) == work }
    /^(useful|spinning|switching|idle) / { gang += micros($2); independent += micros($4) }
    /^total / { adds_up = gang == micros($2) && independent == micros($4) }
    /^Last finish / { is_all = gang == 64 * micros($3) && independent == 64 * micros($4) }
    END { exit !(listed == jobs && did_work && adds_up && is_all) }
  ' report || { echo "$1: the report is wrong"; tail -n 12 report; exit 1; }
}

# Eight models of ten minutes each, with a barrier every millisecond.
awk 'BEGIN { for (i = 1; i <= 8; i++) print "job" i, 8 * i, 30 * i "s 600000 1ms" }' > models
check models $((288 * 600000 * 1000))

# A whole day, with a barrier every 100 microseconds.
echo 'job1 64 0s 864000000 100us' > day
check day $((64 * 864000000 * 100))

# 64,000 jobs of every width, one after another.
awk 'BEGIN { for (i = 0; i < 64000; i++) print "job" i, 1 + i * 37 % 64, 100 * i "ms 20 2ms" }' > stream
check stream $((1000 * 2080 * 20 * 2000))

# The same jobs, with one decimal. The columns still add up.
"$PROGRAM" --cores 64 --decimals 1 stream > report
awk '
  function tenths(text) { sub(/\./, "", text); return text + 0 }
  /^job[0-9]+ +[0-9]+( +[0-9]+\.[0-9])+$/ { listed++ }
  /^(useful|spinning|switching|idle) / { gang += tenths($2); independent += tenths($4) }
  /^total / { adds_up = gang == tenths($2) && independent == tenths($4) }
  END { exit !(listed == 64000 && adds_up) }
' report || { echo "stream: the rounded report is wrong"; tail -n 12 report; exit 1; }

# 10,000 jobs at once, each of which leaves holes that no other can fill.
awk 'BEGIN { for (i = 0; i < 10000; i++) print "job" i, "33 0s 1 500ms" }' > backlog
check backlog $((10000 * 33 * 500000))

# Eight models of a minute each, whose threads sleep millions of times.
sed 's/s 600000 /00ms 60000 /' models > sleepers
check sleepers $((288 * 60000 * 1000)) 100us

# The 10,000 jobs again, with threads that sleep as soon as they have to wait.
check backlog $((10000 * 33 * 500000)) 0s
