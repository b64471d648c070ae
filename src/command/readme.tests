// The runs that README.md shows or describes.
import server/scenarios { run_command }
import ../main { expect_report, with_tool }
import ../worlds { season }

test "the sample morning, with threads that sleep after 100us" with scenarios {
  expected = """
    6 jobs on 16 cores. A turn is 10ms, and a switch takes 100µs.
    Times are in seconds. Spinning and core time are added up over the cores.
    Under independent scheduling, a thread sleeps once it has spun for its job's limit.

                                         Needs       Gang  Independent      Gang  Independent      Spin  Independent
    Job           Threads   Arrives      alone     finish       finish  spinning     spinning     limit       sleeps
    playoff-odds       16  0.000000   8.000000  23.240900    27.571558  6.420000     5.915127  0.000100        58426
    pitching           10  0.000000  12.000000  31.303200    35.062111  6.048000     8.630574  0.000100        58821
    bullpen             6  0.000000   6.000000  14.160600    19.077800  0.000000     1.188466  0.000100        10404
    fielding            8  2.000000  10.000000  29.292000    18.362745  8.006000     1.389262  0.000100        13643
    baserunning         4  5.000000  10.000000  31.292000    30.416825  0.000000     2.107713  0.000100        19601
    scouting            1  5.000000  12.000000  26.201800    26.015086  0.000000     0.000000  0.000100            0

    Core time        Gang          Independent
    useful     395.526000   79.0%   395.526000   70.5%
    spinning    20.474000    4.1%    19.231142    3.4%
    switching    4.084100    0.8%    17.787200    3.2%
    idle        80.767100   16.1%   128.449434   22.9%
    total      500.851200  100.0%   560.993776  100.0%

                           Gang  Independent
    Last finish       31.303200    35.062111
    Mean turnaround   23.915083    24.084354
    Jobs done sooner          3            3

    """
  expect_report("--spin 100us", season, expected)
}

test "swapping the sample's last two jobs changes the winner, as the README warns" with scenarios {
  var lines = season.lines()
  lines.swap(lines.size - 2, lines.size - 1)
  input = lines.join("\n")
  with_tool(() => {
    printed = run_command("--spin 100us -d 1", input: input).stdout
    expect printed.contains("Mean turnaround   25.1         21.3\n")
  })
}
