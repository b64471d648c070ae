// Spin limits, and what the report says of sleeping.
import server/scenarios { run_command }
import ../main { expect_report, with_tool }
import ./printed { times_of }

test "--spin limits the jobs that have no limit of their own" with scenarios {
  // The first thread waits 400us at each of the two barriers.
  cases = [
    ("", "", 800),
    ("--spin 0s", "", 0),
    ("--spin 100us", "", 200),
    ("--spin 1000y", "", 800),
    ("", "spin=50us", 100),
    ("--spin 100us", "spin=50us", 100),
    ("--spin 100us", "spin=forever", 800),
  ]
  with_tool(() => {
    for (option, field, spinning) in cases {
      printed = run_command("-c 2 {option}", input: "a 2 0s 2 100us..500us {field}").stdout
      expect times_of(printed, "spinning") == [800, spinning]
    }
  })
}

test "a spin limit adds a line to the heading, and two columns to the jobs" with scenarios {
  input = "a 2 0s 2 100us..500us\n"
  expected = """
    1 job on 2 cores. A turn is 10ms, and a switch takes 100µs.
    Times are in seconds. Spinning and core time are added up over the cores.
    Under independent scheduling, a thread sleeps once it has spun for its job's limit.

                               Needs      Gang  Independent      Gang  Independent      Spin  Independent
    Job  Threads   Arrives     alone    finish       finish  spinning     spinning     limit       sleeps
    a          2  0.000000  0.001000  0.001100     0.001100  0.000800     0.000200  0.000100            2

    Core time      Gang          Independent
    useful     0.001200   54.5%     0.001200   54.5%
    spinning   0.000800   36.4%     0.000200    9.1%
    switching  0.000200    9.1%     0.000300   13.6%
    idle       0.000000    0.0%     0.000500   22.7%
    total      0.002200  100.0%     0.002200  100.0%

                          Gang  Independent
    Last finish       0.001100     0.001100
    Mean turnaround   0.001100     0.001100
    Jobs done sooner         0            0

    """
  expect_report("--cores 2 --spin 100us", input, expected)
}

test "the report says nothing of sleeping if every job spins forever" with scenarios {
  input = "a 2 0s 2 100us..500us spin=forever\n"
  expected = """
    1 job on 2 cores. A turn is 10ms, and a switch takes 100µs.
    Times are in seconds. Spinning and core time are added up over the cores.

                               Needs      Gang  Independent      Gang  Independent
    Job  Threads   Arrives     alone    finish       finish  spinning     spinning
    a          2  0.000000  0.001000  0.001100     0.001100  0.000800     0.000800

    Core time      Gang          Independent
    useful     0.001200   54.5%     0.001200   54.5%
    spinning   0.000800   36.4%     0.000800   36.4%
    switching  0.000200    9.1%     0.000200    9.1%
    idle       0.000000    0.0%     0.000000    0.0%
    total      0.002200  100.0%     0.002200  100.0%

                          Gang  Independent
    Last finish       0.001100     0.001100
    Mean turnaround   0.001100     0.001100
    Jobs done sooner         0            0

    """
  expect_report("--cores 2 --spin 100us", input, expected)
}

test "a limit that's reached as the barrier opens, a limit of 0s, and none" with scenarios {
  input = """
    tie 2 0s 2 100us..500us
    eager 2 0s 3 450us..500us spin=0s
    busy 2 0s 2 100us..900us spin=forever
    """
  expected = """
    3 jobs on 6 cores. A turn is 10ms, and a switch takes 100µs.
    Times are in seconds. Spinning and core time are added up over the cores.
    Under independent scheduling, a thread sleeps once it has spun for its job's limit.

                                 Needs      Gang  Independent      Gang  Independent      Spin  Independent
    Job    Threads   Arrives     alone    finish       finish  spinning     spinning     limit       sleeps
    tie          2  0.000000  0.001000  0.001100     0.001100  0.000800     0.000800  0.000400            0
    eager        2  0.000000  0.001500  0.001600     0.001750  0.000150     0.000000  0.000000            3
    busy         2  0.000000  0.001800  0.001900     0.001900  0.001600     0.001600   forever            0

    Core time      Gang          Independent
    useful     0.006050   53.1%     0.006050   53.1%
    spinning   0.002550   22.4%     0.002400   21.1%
    switching  0.000600    5.3%     0.000800    7.0%
    idle       0.002200   19.3%     0.002150   18.9%
    total      0.011400  100.0%     0.011400  100.0%

                          Gang  Independent
    Last finish       0.001900     0.001900
    Mean turnaround   0.001533     0.001583
    Jobs done sooner         1            0

    """
  expect_report("--cores 6 --spin 400us", input, expected)
}

test "a thread's spinning carries over to its next turn" with scenarios {
  input = """
    a 2 0s 1 500us..4ms spin=800us  # its spinning spans two turns
    b 1 0s 1 2ms
    """
  expected = """
    2 jobs on 2 cores. A turn is 1ms, and a switch takes 0s.
    Times are in seconds. Spinning and core time are added up over the cores.
    Under independent scheduling, a thread sleeps once it has spun for its job's limit.

                               Needs      Gang  Independent      Gang  Independent      Spin  Independent
    Job  Threads   Arrives     alone    finish       finish  spinning     spinning     limit       sleeps
    a          2  0.000000  0.004000  0.006000     0.004000  0.003500     0.000800  0.000800            1
    b          1  0.000000  0.002000  0.004000     0.003300  0.000000     0.000000   forever            0

    Core time      Gang          Independent
    useful     0.006500   54.2%     0.006500   81.2%
    spinning   0.003500   29.2%     0.000800   10.0%
    switching  0.000000    0.0%     0.000000    0.0%
    idle       0.002000   16.7%     0.000700    8.8%
    total      0.012000  100.0%     0.008000  100.0%

                          Gang  Independent
    Last finish       0.006000     0.004000
    Mean turnaround   0.005000     0.003650
    Jobs done sooner         0            2

    """
  expect_report("--cores 2 --quantum 1ms --switch 0s", input, expected)
}

test "sleeping changes nothing in the matrix" with scenarios {
  input = """
    a 3 6ms 2 1ms
    b 3 5ms 2 3ms..5ms
    c 1 8ms 2 3ms
    d 1 10ms 2 5ms
    """
  expected = """
    At 0.005000
      row 1  ###.  b

    At 0.015000
      row 1  ###.  a
             ...#  c
      row 2  #...  d
             ...+  c

    At 0.021000
      row 1  #...  d

    At 0.031000
      no jobs

    4 jobs on 4 cores. A turn is 12ms, and a switch takes 0s.
    Times are in seconds. Spinning and core time are added up over the cores.
    Under independent scheduling, a thread sleeps once it has spun for its job's limit.

                               Needs      Gang  Independent      Gang  Independent      Spin  Independent
    Job  Threads   Arrives     alone    finish       finish  spinning     spinning     limit       sleeps
    a          3  0.006000  0.002000  0.017000     0.011000  0.000000     0.000000  0.000000            2
    b          3  0.005000  0.010000  0.015000     0.015000  0.006000     0.000000  0.000000            3
    c          1  0.008000  0.006000  0.021000     0.021000  0.000000     0.000000  0.000000            0
    d          1  0.010000  0.010000  0.031000     0.021000  0.000000     0.000000  0.000000            0

    Core time      Gang          Independent
    useful     0.046000   37.1%     0.046000   54.8%
    spinning   0.006000    4.8%     0.000000    0.0%
    switching  0.000000    0.0%     0.000000    0.0%
    idle       0.072000   58.1%     0.038000   45.2%
    total      0.124000  100.0%     0.084000  100.0%

                          Gang  Independent
    Last finish       0.031000     0.021000
    Mean turnaround   0.013750     0.009750
    Jobs done sooner         0            2

    """
  expect_report("--cores 4 --quantum 12ms --switch 0s --spin 0s --matrix", input, expected)
}

test "a job that sleeps on cores of its own is interrupted, while others share theirs"
    with scenarios {
  input = """
    own 2 0s 500 20us..60us
    x 3 0s 20 200us..400us
    y 1 300us 1 5ms
    late 5 20ms 3 50us..90us spin=forever
    """
  expected = """
    4 jobs on 5 cores. A turn is 1ms, and a switch takes 100µs.
    Times are in seconds. Spinning and core time are added up over the cores.
    Under independent scheduling, a thread sleeps once it has spun for its job's limit.

                                Needs      Gang  Independent      Gang  Independent      Spin  Independent
    Job   Threads   Arrives     alone    finish       finish  spinning     spinning     limit       sleeps
    own         2  0.000000  0.030000  0.036770     0.075200  0.020000     0.005000  0.000010          500
    x           3  0.000000  0.008000  0.008100     0.008100  0.006000     0.000300  0.000010           30
    y           1  0.000300  0.005000  0.012600     0.006910  0.000000     0.000000  0.000010            0
    late        5  0.020000  0.000270  0.021970     0.020480  0.000300     0.000710   forever            0

    Core time      Gang          Independent
    useful     0.064050   34.8%     0.064050   17.0%
    spinning   0.026300   14.3%     0.006010    1.6%
    switching  0.003000    1.6%     0.054500   14.5%
    idle       0.090500   49.2%     0.251440   66.9%
    total      0.183850  100.0%     0.376000  100.0%

                          Gang  Independent
    Last finish       0.036770     0.075200
    Mean turnaround   0.014785     0.022597
    Jobs done sooner         1            2

    """
  expect_report("--cores 5 --quantum 1ms --spin 10us", input, expected)
}
