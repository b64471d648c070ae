// Accounts for every microsecond of every core. Both schedulers report to a ledger, so they are
// measured in the same way.
import ./jobs { Job }
import ./machine { Micros }
import ./masks { CoreCount, Mask }

// A stretch of time for which a job held some cores. They were switching to its threads until
// `starts`, and were then running them.
pub data Stint {
  job: Size,
  cores: Mask,
  from: Micros,
  starts: Micros,
  until: Micros,
  ends_in_sleep: Bool = false,
} where cores != 0, from <= starts <= until

pub fn Stint.delayed(self, delay: Micros) -> Stint {
  Stint { ..self, from: @from + delay, starts: @starts + delay, until: @until + delay }
}

// Stints that happen over and over. These are the first lap's, which begins at `from`.
pub data Cycle { from: Micros, period: Micros, laps: Int, stints: List<Stint> }
  where laps >= 2, stints.all(stint => from <= stint.from and stint.until <= from + period)

pub type Entry = stint(Stint) | cycle(Cycle)

// Microseconds, added up over cores.
pub type CoreTime = Int where it >= 0

// How the cores' time was spent.
pub data CoreTimes { useful: CoreTime, spinning: CoreTime, switching: CoreTime, idle: CoreTime }

pub fn CoreTimes.total(self) -> CoreTime { @useful + @spinning + @switching + @idle }

pub data JobOutcome { finish: Micros, useful: CoreTime, spinning: CoreTime, sleeps: Int }

// How a whole simulation went, from time 0 until its last job finished.
pub type Outcome {
  pub readonly cores: CoreCount,
  pub readonly elapsed: Micros,
  pub readonly jobs: List<JobOutcome>,
  pub readonly times: CoreTimes,
}
  claim @times.useful + @times.spinning + @times.switching + @times.idle == @cores * @elapsed
  claim @times.useful == @jobs.sum(job => job.useful)
    and @times.spinning == @jobs.sum(job => job.spinning)

  // The run ends just as its last job finishes.
  claim every job in @jobs { job.finish <= @elapsed }
  claim @elapsed == 0 or any job in @jobs { job.finish == @elapsed }

type Account { running: CoreTime = 0, finish: Micros = 0, sleeps: Int = 0 }

// Each core's time is booked in order, as far as its entry in `booked_until`.
pub type Ledger {
  booked_until: List<Micros>,
  accounts: List<Account>,
  switching: CoreTime = 0,
  idle: CoreTime = 0,
}
  claim 1 <= @booked_until.size <= masks.max_cores
  claim @accounts.sum(account => account.running) + @switching + @idle == @booked_until.sum()

  // The cores are booked as far as the latest finish, and no further.
  claim every account in @accounts {
    any until in @booked_until { account.finish <= until }
  }
  claim every until in @booked_until {
    until == 0 or any account in @accounts { until <= account.finish }
  }

pub fn Ledger.new(cores: CoreCount, job_count: Size) -> Ledger {
  claim result.cores() == cores and result.switching == 0
  claim result.accounts.size == job_count
    and every account in result.accounts { account == Account {} }

  Ledger { booked_until: List.filled(cores, 0), accounts: List.filled(job_count, Account {}) }
}

pub spec fn Ledger.cores(self) -> Int { @booked_until.size }

pub inline fn Ledger.enter(edit self, entry: Entry) {
  claim @cores() == old @cores() and @accounts.size == old @accounts.size

  match entry {
    :stint(stint) => @book(stint)
    :cycle(cycle) => @book_cycle(cycle)
  }
}

// Any gap since a core's last stint was idle.
pub inline fn Ledger.book(edit self, stint: Stint) {
  claim @cores() == old @cores() and @accounts.size == old @accounts.size
  claim @switching == old @switching + stint.cores.count_ones() * (stint.starts - stint.from)
  claim every job, account in @accounts {
    was = (old @accounts)[job]
    if job == stint.job {
      account.running == was.running + stint.cores.count_ones() * (stint.until - stint.starts)
        and account.finish == max(was.finish, stint.until)
        and account.sleeps
          == was.sleeps + if stint.ends_in_sleep { stint.cores.count_ones() } else { 0 }
    } else {
      account == was
    }
  }

  spec var booked = 0
  masks.each_core(stint.cores, core => {
    invariant @switching == old @switching + booked * (stint.starts - stint.from)
    invariant @accounts.size == old @accounts.size and every job, account in @accounts {
      account.finish == (old @accounts)[job].finish
        and account.sleeps == (old @accounts)[job].sleeps
        and account.running
          == (old @accounts)[job].running
            + if job == stint.job { booked * (stint.until - stint.starts) } else { 0 }
    }

    spec booked += 1
    if stint.from < @booked_until[core] { panic("a core was given two threads at once") }
    @idle += stint.from - @booked_until[core]
    @switching += stint.starts - stint.from
    @accounts[stint.job].running += stint.until - stint.starts
    @booked_until[core] = stint.until
  })

  prove booked == stint.cores.count_ones()
  @accounts[stint.job].finish = max(@accounts[stint.job].finish, stint.until)
  if stint.ends_in_sleep { @accounts[stint.job].sleeps += stint.cores.count_ones() }
}

// Does the same as booking each lap in turn, and takes no longer for there being many.
pub fn Ledger.book_cycle(edit self, cycle: Cycle) {
  claim @cores() == old @cores() and @accounts.size == old @accounts.size
  claim @switching == old @switching + switching_in(cycle.stints, cycle.laps)
  claim have_counted(old @accounts, @accounts, cycle.stints, cycle.laps)
  claim have_finished(old @accounts, @accounts, cycle.stints, (cycle.laps - 1) * cycle.period)

  // The first lap and the last go on the cores, and the others in the gap between them.
  for at, stint in cycle.stints {
    invariant @switching == old @switching + switching_in(cycle.stints[..at], 1)
    invariant have_counted(old @accounts, @accounts, cycle.stints[..at], 1)
    invariant have_finished(old @accounts, @accounts, cycle.stints[..at], 0)

    @book(stint)
  }

  spec first = self
  delay = Micros((cycle.laps - 1) * cycle.period)
  for at, stint in cycle.stints {
    invariant @switching == first.switching + switching_in(cycle.stints[..at], cycle.laps - 1)
    invariant have_counted(first.accounts, @accounts, cycle.stints[..at], cycle.laps - 1)
    invariant have_finished(first.accounts, @accounts, cycle.stints[..at], delay)

    @book(stint.delayed(delay))
    @book_in_gap(stint, cycle.laps - 2)
  }
}

// Books copies of a stint in time that was taken to be idle.
fn Ledger.book_in_gap(edit self, stint: Stint, copies: Int) {
  core_stints = copies * stint.cores.count_ones()  // one for each core of each copy
  @idle -= core_stints * (stint.until - stint.from)
  @switching += core_stints * (stint.starts - stint.from)
  @accounts[stint.job].running += core_stints * (stint.until - stint.starts)
  if stint.ends_in_sleep { @accounts[stint.job].sleeps += core_stints }
}

spec fn switching_in(stints: [Stint], laps: Int) -> Int {
  laps * stints.sum(stint => stint.cores.count_ones() * (stint.starts - stint.from))
}

// Says that each job has gained the running time and the sleeps of its own stints, once for each
// lap.
spec fn have_counted(before: [Account], after: [Account], stints: [Stint], laps: Int) -> Bool {
  after.size == before.size and every job, account in after {
    account.running == before[job].running + laps * stints.sum(stint => running_for(job, stint))
      and account.sleeps == before[job].sleeps + laps * stints.sum(stint => sleeps_for(job, stint))
  }
}

spec fn running_for(job: Int, stint: Stint) -> Int {
  if stint.job == job { stint.cores.count_ones() * (stint.until - stint.starts) } else { 0 }
}

spec fn sleeps_for(job: Int, stint: Stint) -> Int {
  if stint.job == job and stint.ends_in_sleep { stint.cores.count_ones() } else { 0 }
}

// Says that each job's finish has moved on to the end of its latest stint, after this delay.
spec fn have_finished(before: [Account], after: [Account], stints: [Stint], delay: Int) -> Bool {
  after.size == before.size and every job, account in after {
    account.finish >= before[job].finish
      and (every stint in stints { stint.job != job or stint.until + delay <= account.finish })
      and (account.finish == before[job].finish
        or any stint in stints { stint.job == job and stint.until + delay == account.finish })
  }
}

// Call this once every job has finished. A running thread either computes or spins, so all that a
// job ran beyond its work was spinning.
pub fn Ledger.close(self, jobs: [Job]) -> Outcome {
  require jobs.size == @accounts.size
  claim result.cores == @cores() and result.jobs.size == jobs.size
  claim result.times.switching == @switching
  claim every at, job in result.jobs {
    job.finish == @accounts[at].finish
      and job.useful == jobs[at].total_work()
      and job.useful + job.spinning == @accounts[at].running
      and job.sleeps == @accounts[at].sleeps
  }

  var outcomes = List<JobOutcome>()
  for at, account in @accounts {
    useful = jobs[at].total_work()
    if account.running < useful { panic("a job finished before it had done its work") }
    outcomes.push(JobOutcome {
      finish: account.finish,
      useful,
      spinning: account.running - useful,
      sleeps: account.sleeps,
    })
  }

  elapsed = @booked_until.max() else panic("a machine has at least one core")
  times = CoreTimes {
    useful: outcomes.sum(job => job.useful),
    spinning: outcomes.sum(job => job.spinning),
    switching: @switching,
    idle: @idle + @booked_until.sum(until => elapsed - until),
  }

  Outcome { cores: @booked_until.size, elapsed, jobs: outcomes, times }
}
