// Accounts for every microsecond of every core. Both schedulers report to a ledger, so they are
// measured in the same way.
import ./jobs { Job }
import ./machine { Micros }
import ./masks { CoreCount, Mask }

// A stretch of time for which a job held some cores. They were switching to its threads until
// `starts`, and were then running them.
pub data Stint { job: Size, cores: Mask, from: Micros, starts: Micros, until: Micros }
  where from <= starts <= until

// Microseconds, added up over cores.
pub type CoreTime = Int where it >= 0

pub data JobOutcome { finish: Micros, useful: CoreTime, spinning: CoreTime }

// How a whole simulation went, from time 0 until its last job finished.
pub type Outcome {
  pub readonly cores: CoreCount,
  pub readonly elapsed: Micros,
  pub readonly jobs: List<JobOutcome>,
  pub readonly useful: CoreTime,
  pub readonly spinning: CoreTime,
  pub readonly switching: CoreTime,
  pub readonly idle: CoreTime,
}
  claim @useful + @spinning + @switching + @idle == @cores * @elapsed
  claim @useful == @jobs.sum(job => job.useful) and @spinning == @jobs.sum(job => job.spinning)

type Account { running: CoreTime = 0, finish: Micros = 0 }

// Each core's time is booked in order, as far as its entry in `booked_until`.
pub type Ledger {
  booked_until: List<Micros>,
  accounts: List<Account>,
  switching: CoreTime = 0,
  idle: CoreTime = 0,
}
  claim 1 <= @booked_until.size <= masks.max_cores
  claim @accounts.sum(account => account.running) + @switching + @idle == @booked_until.sum()

pub fn Ledger.new(cores: CoreCount, job_count: Size) -> Ledger {
  Ledger { booked_until: List.filled(cores, 0), accounts: List.filled(job_count, Account {}) }
}

// Any gap since a core's last stint was idle.
pub fn Ledger.book(edit self, stint: Stint) {
  masks.each_core(stint.cores, core => {
    if stint.from < @booked_until[core] { panic("a core was given two threads at once") }
    @idle += stint.from - @booked_until[core]
    @switching += stint.starts - stint.from
    @accounts[stint.job].running += stint.until - stint.starts
    @booked_until[core] = stint.until
  })

  @accounts[stint.job].finish = max(@accounts[stint.job].finish, stint.until)
}

// Call this once every job has finished. A running thread either computes or spins, so all that a
// job ran beyond its work was spinning.
pub fn Ledger.close(self, jobs: [Job]) -> Outcome {
  require jobs.size == @accounts.size

  var outcomes = List<JobOutcome>()
  for at, account in @accounts {
    useful = jobs[at].total_work()
    if account.running < useful { panic("a job finished before it had done its work") }
    outcomes.push(JobOutcome { finish: account.finish, useful, spinning: account.running - useful })
  }

  elapsed = @booked_until.max() else panic("a machine has at least one core")
  Outcome {
    cores: @booked_until.size,
    elapsed,
    useful: outcomes.sum(job => job.useful),
    spinning: outcomes.sum(job => job.spinning),
    switching: @switching,
    idle: @idle + @booked_until.sum(until => elapsed - until),
    jobs: outcomes,
  }
}
