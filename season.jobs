# A busy morning for the league's analysts, on 16 cores.
#
# NAME         THREADS  ARRIVAL  BARRIERS  WORK
playoff-odds   16       0s       4000      1800us..2ms
pitching       10       0s       12000     900us..1ms
bullpen        6        0s       3000      2ms
fielding       8        2s       2000      4ms..5ms
baserunning    4        5s       20000     500us
scouting       1        5s       1         12s
