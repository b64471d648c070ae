#!/bin/sh
# Runs long jobs that sleep, and have their cores to themselves. Each takes a second or two, and
# would take minutes or hours if every sleep were simulated.
set -eu

# Runs the file `jobs` with these options, and checks that the report ends with standard input.
check() {
  cat > expected
  timeout 60 "$PROGRAM" jobs "$@" > report || { echo "no report on: $(head -n 3 jobs)"; exit 1; }
  tail -n "$(wc -l < expected)" report | diff expected -
}

# A working day of 200 jobs that never share a core.
awk 'BEGIN { for (i = 0; i < 200; i++) print "j" i, 2 ^ (1 + i % 5), 144 * i "s 700000 500us..1ms" }' > jobs
check -c 64 --spin 100us <<'END'
Core time            Gang             Independent
useful     1301328.000000   69.3%  1301328.000000   69.3%
spinning    434672.000000   23.1%   142296.000000    7.6%
switching        0.248000    0.0%   116200.104000    6.2%
idle        142783.758400    7.6%   318959.902400   17.0%
total      1878784.006400  100.0%  1878784.006400  100.0%

                          Gang   Independent
Last finish       29356.000100  29356.000100
Mean turnaround     700.000100    700.000100
Jobs done sooner             0             0
END

# Each of those jobs has the spinning and the sleeps that go with its width.
awk '/^j[0-9]/ { print $2, $8, $10 }' report | sort -u | sort -n > widths
diff - widths <<'END'
2 70.000000 700000
4 198.450000 1750000
8 450.450000 3850000
16 946.050000 7350000
32 1892.450000 15400000
END

# A job that only sleeps once another has disturbed it, and is disturbed again later.
cat > jobs <<'END'
a 8 0s 288000000 90us..100us spin=10us
b 8 1s 10 1ms
c 2 30m 10 1ms
END
check -c 8 <<'END'
3 jobs on 8 cores. A turn is 10ms, and a switch takes 100µs.
Times are in seconds. Spinning and core time are added up over the cores.
Under independent scheduling, a thread sleeps once it has spun for its job's limit.

                                  Needs          Gang   Independent          Gang   Independent      Spin  Independent
Job  Threads      Arrives         alone        finish        finish      spinning      spinning     limit       sleeps
a          8     0.000000  28800.000000  28800.020900  56298.453207  12384.000000  16411.247233  0.000010   1151960007
b          8     1.000000      0.010000      1.030200      1.010600      0.000000      0.002873   forever            0
c          2  1800.000000      0.010000   1800.030400   1800.010661      0.000000      0.000561   forever            0

Core time           Gang            Independent
useful     218016.100000   94.6%  218016.100000   48.4%
spinning    12384.000000    5.4%   16411.250667    3.6%
switching       0.006000    0.0%  115196.002700   25.6%
idle            0.061200    0.0%  100764.272289   22.4%
total      230400.167200  100.0%  450387.625656  100.0%

                          Gang   Independent
Last finish       28800.020900  56298.453207
Mean turnaround    9600.027166  18766.158156
Jobs done sooner             1             2
END

# The figures below came from simulating every sleep. This job runs for eight hours.
echo 'a 32 0s 28800000 500us..1ms' > jobs
check -c 64 --spin 100us <<'END'
Core time            Gang             Independent
useful      690768.000000   37.5%   690768.000000   37.5%
spinning    230832.000000   12.5%    77860.800000    4.2%
switching        0.003200    0.0%    63360.001300    3.4%
idle        921600.003200   50.0%  1011211.205100   54.9%
total      1843200.006400  100.0%  1843200.006400  100.0%

                          Gang   Independent
Last finish       28800.000100  28800.000100
Mean turnaround   28800.000100  28800.000100
Jobs done sooner             0             0
END

# This one has 62 others beside it.
awk 'BEGIN { print "a 2 0s 10000000 100us..1ms"; for (i = 0; i < 62; i++) print "s 1 0s 1 3h" }' > jobs
check -c 64 --spin 10us <<'END'
Core time           Gang            Independent
useful     680600.000000   98.5%  680600.000000   98.5%
spinning     9000.000000    1.3%     100.000000    0.0%
switching       0.006400    0.0%    1000.006300    0.1%
idle         1600.000000    0.2%    9500.000100    1.4%
total      691200.006400  100.0%  691200.006400  100.0%

                          Gang   Independent
Last finish       10800.000100  10800.000100
Mean turnaround   10787.301687  10787.301687
Jobs done sooner             0             0
END
