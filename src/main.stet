// gang [FILE] [--cores N] [--quantum TIME] [--switch TIME] [--spin TIME] [--matrix] [--decimals N]
//
// Exits with 1 for a mistake in the jobs, 2 for a wrong option or input that can't be read, and 3
// if the report couldn't be written.
import cli
import io
import ./gang
import ./independent
import ./jobs { Job, Problem }
import ./ledger { Ledger, Outcome }
import ./machine { Machine, Micros, OutOfTime, end_of_time }
import ./masks { CoreCount }
import ./picture { picture }
import ./report { report }
import ./rounding { Decimals, all_decimals }

// Compares gang scheduling with independent scheduling, for the jobs in FILE or on standard input.
// Each line is NAME THREADS ARRIVAL BARRIERS WORK, as in `pitching 8 0s 5000 1ms..2ms`, where WORK
// is what the threads compute before each barrier. A line may end in spin=TIME or spin=forever,
// which overrides --spin.
data Options {
  file: cli.FileOrDash?,
  cores: CoreCount = 16,              // how many cores the machine has
  quantum: Duration = 10ms,           // how long a turn is
  switch: Duration = 100us,           // how much of a turn a core loses if it changes threads
  spin: Duration?,                    // how long a thread spins before it sleeps, if not forever
  matrix: Bool,                       // draw the matrix each time that it changes
  decimals: Decimals = all_decimals,  // how many decimals a time is printed with
}
  where switch < quantum, "--switch must be shorter than --quantum",
    quantum.micros() <= end_of_time, "--quantum can't be more than 1,000 years",
    (spin else 0s).micros() <= end_of_time, "--spin can't be more than 1,000 years"

Options is cli.Cli {
  file as "FILE",
  cores as "-c --cores N",
  quantum as "-q --quantum TIME",
  switch as "-s --switch TIME",
  spin as "--spin TIME",
  matrix as "-m --matrix",
  decimals as "-d --decimals N"
}

type BadLine { number: Int, problem: Problem }
type NoJobs {}
type LostOutput { cause: io.Error }

fn read_jobs(path: Path?, cores: CoreCount, spin_limit: Micros?) -> List<Job> {
  var found = List<Job>(), number = 0
  io.reader_or_stdin(path).each_line(text => {
    // The reader knows LF and CR LF, but a CR alone ends a line too.
    for line in text.split('\r') {
      number += 1
      parsed = jobs.parse_line(line, cores, spin_limit) catch problem {
        fail BadLine { number, problem }
      }

      if parsed is some(job) { found.push(job) }
    }
  })

  if found.is_empty() { fail NoJobs {} }
  found
}

fn print(text: Str) {
  io.write_stdout(text) catch cause { fail LostOutput { cause } }
}

fn gang_outcome(machine: Machine, given: [Job], draws_matrix: Bool, decimals: Decimals) -> Outcome {
  claim if succeeds {
    result.cores == machine.cores and result.jobs.size == given.size
  }

  var ledger = Ledger.new(machine.cores, given.size), changes_drawn = 0
  gang.simulate(
    machine,
    given,
    (now, matrix) => {
      if not draws_matrix or matrix.changes == changes_drawn { return }
      changes_drawn = matrix.changes
      print(picture(now, matrix, given, machine.cores, decimals))
    },
    stint => ledger.book(stint),
  )
  ledger.close(given)
}

fn independent_outcome(machine: Machine, given: [Job]) -> Outcome {
  claim if succeeds {
    result.cores == machine.cores and result.jobs.size == given.size
  }

  var ledger = Ledger.new(machine.cores, given.size)
  independent.simulate(machine, given, entry => ledger.enter(entry))
  ledger.close(given)
}

fn run(options: Options) {
  machine = Machine {
    cores: options.cores,
    quantum: options.quantum.micros(),
    switch: options.switch.micros(),
  }

  spin_limit = options.spin.map(limit => Micros(limit.micros()))
  given = read_jobs(options.file?.path(), machine.cores, spin_limit)
  if jobs.plainly_outlast_the_clock(given, machine.cores) { fail OutOfTime {} }
  ganged = gang_outcome(machine, given, options.matrix, options.decimals)
  print(report(machine, given, ganged, independent_outcome(machine, given), options.decimals))
}

fn main() -> u8 {
  options = cli.read<Options>("gang") catch e { return cli.report(e) }
  run(options) catch e {
    return match e {
      BadLine(bad) => io.report(1, "gang: line {bad.number}: {bad.problem.message}")
      NoJobs(_) => io.report(1, "gang: there are no jobs to schedule")
      OutOfTime(_) => io.report(1, "gang: the jobs wouldn't finish within 1,000 years")
      io.Error(reason) => io.report(2, "gang: {reason}")
      LostOutput(lost) => io.report(3, "gang: the report is incomplete: {lost.cause}")
    }
  }

  0
}
