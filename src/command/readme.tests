// The runs that README.md shows or describes.
import server/scenarios { run_command }
import ../main { expect_report, with_tool }
import ../worlds { season }

const readme: Str = embed "../../README.md"

test "the README shows what the command prints for the sample morning" with scenarios {
  with_tool(() => {
    report = run_command("", input: season).stdout
    sleeping = run_command("--spin 100us", input: season).stdout.split_text("\n\n").list()
    pictures = run_command("--matrix", input: season).stdout.split_text("\n\n").list()
    for shown in [report, "{sleeping[3]}", "{pictures[1]}\n"] {
      expect readme.contains("```text\n{shown}```\n")
    }
  })
}

test "the sample morning, with threads that sleep after 100us" with scenarios {
  expected = """
    6 jobs on 16 cores. A turn is 10ms, and a switch takes 100µs.
    Times are in seconds. Spinning and core time are added up over the cores.
    Under independent scheduling, a thread sleeps once it has spun for its job's limit.

                                         Needs       Gang  Independent      Gang  Independent      Spin  Independent
    Job           Threads   Arrives      alone     finish       finish  spinning     spinning     limit       sleeps
    playoff-odds       16  0.000000   8.000000  23.240900    27.571558  6.420000     5.915127  0.000100        58426
    pitching           10  0.000000  12.000000  31.303200    35.062111  6.048000     8.630574  0.000100        58821
    bullpen             6  0.000000   6.000000  14.160600    19.077800  0.000000     1.188466  0.000100        10404
    fielding            8  2.000000  10.000000  29.292000    18.362745  8.006000     1.389262  0.000100        13643
    baserunning         4  5.000000  10.000000  31.292000    30.416825  0.000000     2.107713  0.000100        19601
    scouting            1  5.000000  12.000000  26.201800    26.015086  0.000000     0.000000  0.000100            0

    Core time        Gang          Independent
    useful     395.526000   79.0%   395.526000   70.5%
    spinning    20.474000    4.1%    19.231142    3.4%
    switching    4.084100    0.8%    17.787200    3.2%
    idle        80.767100   16.1%   128.449434   22.9%
    total      500.851200  100.0%   560.993776  100.0%

                           Gang  Independent
    Last finish       31.303200    35.062111
    Mean turnaround   23.915083    24.084354
    Jobs done sooner          3            3

    """
  expect_report("--spin 100us", season, expected)
}

test "swapping the sample's last two jobs changes the winner, as the README warns" with scenarios {
  var lines = season.lines()
  lines.swap(lines.size - 2, lines.size - 1)
  input = lines.join("\n")
  with_tool(() => {
    printed = run_command("--spin 100us -d 1", input: input).stdout
    expect printed.contains("Mean turnaround   25.1         21.3\n")
  })
}

test "two jobs can take turns on the same cores while others sit idle" with scenarios {
  input = """
    a 8 0s 1 60s
    b 8 0s 1 1s
    c 8 0s 1 60s
    d 8 0s 1 1s
    """
  expected = """
    At 0.0
      row 1  ########........  a
             ........########  b
      row 2  ########........  c
             ........########  d

    At 2.0
      row 1  ########........  c
             ........########  d
      row 2  ########........  a
             ........++++++++  d

    At 2.0
      row 1  ########........  a
      row 2  ########........  c

    At 121.2
      row 1  ########........  c

    At 121.2
      no jobs

    4 jobs on 16 cores. A turn is 10ms, and a switch takes 100µs.
    Times are in seconds. Spinning and core time are added up over the cores.

                           Needs    Gang  Independent      Gang  Independent
    Job  Threads  Arrives  alone  finish       finish  spinning     spinning
    a          8      0.0   60.0   121.2        121.2       0.0          0.0
    b          8      0.0    1.0     2.0          2.0       0.0          0.0
    c          8      0.0   60.0   121.2        121.2       0.0          0.0
    d          8      0.0    1.0     2.0          2.0       0.0          0.0

    Core time    Gang          Independent
    useful      976.0   50.3%        976.0   50.3%
    spinning      0.0    0.0%          0.0    0.0%
    switching     9.9    0.5%          9.9    0.5%
    idle        953.5   49.2%        953.6   49.2%
    total      1939.4  100.0%       1939.5  100.0%

                       Gang  Independent
    Last finish       121.2        121.2
    Mean turnaround    61.6         61.6
    Jobs done sooner      2            1

    """
  expect_report("--matrix -d 1", input, expected)
}

test "the time before the first arrival counts as idle" with scenarios {
  input = "a 16 9h 1 1h\n"
  expected = """
    1 job on 16 cores. A turn is 10ms, and a switch takes 100µs.
    Times are in seconds. Spinning and core time are added up over the cores.

                           Needs    Gang  Independent      Gang  Independent
    Job  Threads  Arrives  alone  finish       finish  spinning     spinning
    a         16    32400   3600   36000        36000         0            0

    Core time    Gang          Independent
    useful      57600   10.0%        57600   10.0%
    spinning        0    0.0%            0    0.0%
    switching       0    0.0%            0    0.0%
    idle       518400   90.0%       518400   90.0%
    total      576000  100.0%       576000  100.0%

                       Gang  Independent
    Last finish       36000        36000
    Mean turnaround    3600         3600
    Jobs done sooner      0            0

    """
  expect_report("-d 0", input, expected)
}

test "one short job can leave another sleeping for the rest of its run" with scenarios {
  input = "a 16 0s 100000 1ms\nb 16 1s 1 1ms\n"
  expected = """
    2 jobs on 16 cores. A turn is 10ms, and a switch takes 100µs.
    Times are in seconds. Spinning and core time are added up over the cores.
    Under independent scheduling, a thread sleeps once it has spun for its job's limit.

                                 Needs        Gang  Independent      Gang  Independent      Spin  Independent
    Job  Threads   Arrives       alone      finish       finish  spinning     spinning     limit       sleeps
    a         16  0.000000  100.000000  100.001300   109.901350  0.000000    39.600750  0.000050       792015
    b         16  1.000000    0.001000    1.011100     1.001250  0.000000     0.000050  0.000050            1

    Core time         Gang          Independent
    useful     1600.016000  100.0%  1600.016000   91.0%
    spinning      0.000000    0.0%    39.600800    2.3%
    switching     0.004800    0.0%    79.203300    4.5%
    idle          0.000000    0.0%    39.601500    2.3%
    total      1600.020800  100.0%  1758.421600  100.0%

                            Gang  Independent
    Last finish       100.001300   109.901350
    Mean turnaround    50.006200    54.951300
    Jobs done sooner           1            1

    """
  expect_report("--spin 50us", input, expected)
}
