// gang [FILE] [--cores N] [--quantum TIME] [--switch TIME]
//
// Exits with 1 for a mistake in the jobs, 2 for a wrong option or input that can't be read, and 3
// if the report couldn't be written.
import cli
import io
import ./gang
import ./independent
import ./jobs { Job, Problem }
import ./ledger { Ledger }
import ./machine { Machine, OutOfTime, end_of_time }
import ./masks { CoreCount }
import ./report { report }

// Compares gang scheduling with independent scheduling, for the jobs in FILE or on standard input.
// Each line is NAME THREADS ARRIVAL BARRIERS WORK, as in `pitching 8 0s 5000 1ms..2ms`, where WORK
// is what the threads compute before each barrier.
data Options {
  file: cli.FileOrDash?,
  cores: CoreCount = 16,     // how many cores the machine has
  quantum: Duration = 10ms,  // how long a turn is
  switch: Duration = 100us,  // how much of a turn a core loses if it changes threads
}
  where switch < quantum, "--switch must be shorter than --quantum",
    quantum.micros() <= end_of_time, "--quantum can't be more than 1,000 years"

Options is cli.Cli {
  file as "FILE",
  cores as "-c --cores N",
  quantum as "-q --quantum TIME",
  switch as "-s --switch TIME"
}

type BadLine { number: Int, problem: Problem }
type NoJobs {}

fn read_jobs(path: Path?, cores: CoreCount) -> List<Job> {
  var found = List<Job>(), number = 0
  io.reader_or_stdin(path).each_line(line => {
    number += 1
    parsed = jobs.parse_line(line, cores) catch problem { fail BadLine { number, problem } }
    if parsed is some(job) { found.push(job) }
  })

  if found.is_empty() { fail NoJobs {} }
  found
}

fn run(options: Options) -> Text {
  machine = Machine {
    cores: options.cores,
    quantum: options.quantum.micros(),
    switch: options.switch.micros(),
  }

  given = read_jobs(options.file?.path(), machine.cores)

  var ganged = Ledger.new(machine.cores, given.size)
  gang.simulate(machine, given, (_, _) => {}, stint => ganged.book(stint))

  var apart = Ledger.new(machine.cores, given.size)
  independent.simulate(machine, given, stint => apart.book(stint))

  report(machine, given, ganged.close(given), apart.close(given))
}

fn main() -> u8 {
  options = cli.read<Options>("gang") catch e { return cli.report(e) }
  text = run(options) catch e {
    return match e {
      BadLine(bad) => io.report(1, "gang: line {bad.number}: {bad.problem.message}")
      NoJobs(_) => io.report(1, "gang: there are no jobs to schedule")
      OutOfTime(_) => io.report(1, "gang: the jobs wouldn't finish within 1,000 years")
      io.Error(reason) => io.report(2, "gang: {reason}")
    }
  }

  io.write_stdout(text) catch e { return io.report(3, "gang: the report is incomplete: {e}") }
  0
}
