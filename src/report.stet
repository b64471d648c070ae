// Lays out what the simulations found. Everything is worked out from the exact times, which are
// only rounded as they're printed.
import time
import unicode { Align }
import ./jobs { Job }
import ./ledger { CoreTime, CoreTimes, Outcome }
import ./machine { Machine, Micros }
import ./rounding { Decimals, all_decimals, seconds }

pub fn report(
  machine: Machine,
  jobs: [Job],
  gang: Outcome,
  independent: Outcome,
  decimals: Decimals,
) -> Text {
  proved require gang.cores == machine.cores, independent.cores == machine.cores
  proved require gang.jobs.size == jobs.size, independent.jobs.size == jobs.size

  [
    heading(machine, jobs),
    job_table(jobs, gang, independent, decimals),
    time_table(gang, independent, decimals),
    summary(jobs, gang, independent, decimals),
  ].join("\n")
}

// The report only mentions sleeping if some job has a spin limit.
fn may_sleep(jobs: [Job]) -> Bool { jobs.any(job => job.spin_limit is not none) }

fn heading(machine: Machine, jobs: [Job]) -> Text {
  load = "{jobs.size.with_noun("job", "jobs")} on {machine.cores.with_noun("core", "cores")}"
  var text = """
    {load}. A turn is {short(machine.quantum)}, and a switch takes {short(machine.switch)}.
    Times are in seconds. Spinning and core time are added up over the cores.

    """
  if may_sleep(jobs) {
    text += "Under independent scheduling, a thread sleeps once it has spun for its job's limit.\n"
  }

  text
}

fn job_table(jobs: [Job], gang: Outcome, independent: Outcome, decimals: Decimals) -> Text {
  var rows: List<List<Text>> = [
    ["", "", "", "Needs", "Gang", "Independent", "Gang", "Independent"],
    ["Job", "Threads", "Arrives", "alone", "finish", "finish", "spinning", "spinning"],
  ]
  for at, job in jobs {
    rows.push([
      job.name,
      "{job.threads}",
      seconds(job.arrival, decimals),
      seconds(job.time_alone(), decimals),
      seconds(gang.jobs[at].finish, decimals),
      seconds(independent.jobs[at].finish, decimals),
      seconds(gang.jobs[at].spinning, decimals),
      seconds(independent.jobs[at].spinning, decimals),
    ])
  }

  if may_sleep(jobs) {
    rows[0] += ["Spin", "Independent"]
    rows[1] += ["limit", "sleeps"]
    for at, job in jobs {
      // If it were rounded, a short limit would read as none at all.
      limit = job.spin_limit.map(micros => seconds(micros, all_decimals)) else "forever"
      rows[2 + at] += [limit, "{independent.jobs[at].sleeps}"]
    }
  }

  aligned(rows)
}

// The rows of the "Core time" table.
table Use {
  useful
  spinning
  switching
  idle
  total
}

fn spent(times: CoreTimes, use: Use) -> CoreTime {
  match use {
    :useful => times.useful
    :spinning => times.spinning
    :switching => times.switching
    :idle => times.idle
    :total => times.total()
  }
}

// A column has to add up as it's printed, so its four times are rounded together.
fn rounded_column(outcome: Outcome, decimals: Decimals) -> CoreTimes {
  claim result.useful + result.spinning + result.switching + result.idle == spent(result, :total)
    and rounding.is_nearest(spent(result, :total), outcome.cores * outcome.elapsed, decimals)

  // Both schedulers do the same work, so how that prints mustn't depend on the rest of the column.
  claim rounding.is_nearest(spent(result, :useful), outcome.times.useful, decimals)
  claim every use: Use {
    rounding.is_close(spent(result, use), spent(outcome.times, use), decimals)
  }

  rounding.adding_up(outcome.times, decimals)
}

fn time_table(gang: Outcome, independent: Outcome, decimals: Decimals) -> Text {
  gang_times = rounded_column(gang, decimals)
  independent_times = rounded_column(independent, decimals)
  var rows: List<List<Text>> = [["Core time", "Gang", "", "Independent", ""]]
  for use in Use.all {
    rows.push([
      use.name,
      seconds(spent(gang_times, use), decimals),
      share(gang.times, use),
      seconds(spent(independent_times, use), decimals),
      share(independent.times, use),
    ])
  }

  aligned(rows)
}

fn summary(jobs: [Job], gang: Outcome, independent: Outcome, decimals: Decimals) -> Text {
  aligned([
    ["", "Gang", "Independent"],
    ["Last finish", seconds(gang.elapsed, decimals), seconds(independent.elapsed, decimals)],
    [
      "Mean turnaround",
      mean_turnaround(jobs, gang, decimals),
      mean_turnaround(jobs, independent, decimals),
    ],
    ["Jobs done sooner", "{done_sooner(gang, independent)}", "{done_sooner(independent, gang)}"],
  ])
}

// A job's turnaround runs from its arrival to its finish. The mean is rounded down to a
// microsecond, which can't move it across a half of any larger unit.
fn mean_turnaround(jobs: [Job], outcome: Outcome, decimals: Decimals) -> Text {
  var total: i128 = 0
  for at, job in jobs { total += outcome.jobs[at].finish - job.arrival }
  seconds(Int(total / jobs.size), decimals)
}

fn done_sooner(outcome: Outcome, rival: Outcome) -> Int {
  var count = 0
  for at, job in outcome.jobs { count += Int(job.finish < rival.jobs[at].finish) }
  count
}

fn share(exact: CoreTimes, use: Use) -> Text {
  tenths = spent(exact, use).mul_div(1000, exact.total(), :half_even)
    else panic("every job takes some time")
  "{tenths / 10}.{tenths % 10}%"
}

// The first column has labels, and the others have numbers.
fn aligned(rows: [List<Text>]) -> Text {
  sides = List.filled_by(rows[0].size, column => if column == 0 { Align.left } else { Align.right })
  unicode.format_table(rows, sides)
}

fn short(micros: Micros) -> Text { time.format_duration(micros * 1us) }
