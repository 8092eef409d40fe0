// A graduate's jobs and leave, and the credit that each day earns.
import time { Date }

// A workload, where 100 is full time.
pub type Percent = Int where 1 <= it <= 100

// Credit is counted in hundredths of a day, so that part-time work is never rounded.
pub const full_day = 100
pub type DayCredit = Int where 0 <= it <= full_day

pub type SchoolKind =
  | kohanga_reo
  | kura_kaupapa
  | kura_a_iwi
  | wharekura
  | bilingual_unit
  | english_medium
  | other

// A spell at one school with one workload. A change to either starts another job.
pub data Job {
  school: Text,
  kind: SchoolKind,
  from: Date,
  to: Date? = none,  // The last day, or none if the job carries on.
  percent: Percent = 100,
  accepted: Date? = none,  // When the trust agreed to count the job, whatever its kind.
} where not ends_before(to, from), "a job can't end before it starts"

// An absence from all of a graduate's jobs.
pub data Leave { from: Date, to: Date, approved: Date? = none }
  where from <= to, "leave can't end before it starts"

// A kind of school where teaching no longer counts, starting on `from`.
pub data Withdrawal { kind: SchoolKind, from: Date }

pub data History {
  qualifying: List<SchoolKind>,  // The kinds of school where teaching counts, or used to.
  withdrawn: List<Withdrawal> = [],
  jobs: List<Job> = [],
  leave: List<Leave> = [],
}
  where not has_kind_twice(withdrawn), "a kind of school can't be withdrawn twice",
    withdrawn.all(each => qualifying.has(each.kind)),
    "a kind of school that's withdrawn has to stay in qualifying",
    not has_entry_twice(jobs), "jobs has the same entry twice"

// Says whether two entries are the same in every field.
internal fn has_entry_twice<T: Key + Copy>(entries: [T]) -> Bool {
  Set.of(entries).size < entries.size
}

// Says whether two withdrawals are of one kind of school, whatever their dates.
fn has_kind_twice(withdrawn: [Withdrawal]) -> Bool {
  withdrawn.any(each => withdrawn.count(other => other.kind == each.kind) > 1)
}

fn ends_before(last: Date?, date: Date) -> Bool { last is some(end) and end < date }

// A decision that's dated after `today` hasn't been made yet.
fn is_decided(decision: Date?, today: Date) -> Bool { decision is some(made) and made <= today }

fn Job.covers(self, date: Date) -> Bool { @from <= date and not ends_before(@to, date) }

fn Leave.covers(self, date: Date) -> Bool { @from <= date <= @to }

internal fn Leave.is_approved(self, today: Date) -> Bool { is_decided(@approved, today) }

// Returns the day from which a withdrawal stops the job from counting, if one does.
internal fn History.cutoff(self, job: Job, today: Date) -> Date? {
  if is_decided(job.accepted, today) { return none }
  @withdrawn.first_where(each => each.kind == job.kind)?.from
}

// Says whether teaching on `date` would count. Accepting a job reaches back to its first day.
internal fn History.qualifies(self, job: Job, date: Date, today: Date) -> Bool {
  claim result == @counts_on(job, date, today)

  if @cutoff(job, today) is some(from) and from <= date { return false }
  is_decided(job.accepted, today) or @qualifying.has(job.kind)
}

// A job counts on every day once it's accepted, and otherwise until its kind is withdrawn.
internal spec fn History.counts_on(self, job: Job, date: Date, today: Date) -> Bool {
  (job.accepted is some(made) and made <= today)
    or (@qualifying.has(job.kind)
      and every each in @withdrawn { each.kind != job.kind or date < each.from })
}

// A job's workload only counts on the days that it's held and qualifies.
internal spec fn History.counted_workload(self, job: Job, date: Date, today: Date) -> Int {
  is_held = job.from <= date and (job.to is none or (job.to is some(last) and date <= last))
  if is_held and @counts_on(job, date, today) { job.percent } else { 0 }
}

// The workloads of the qualifying jobs that are held on `date`, added up.
internal spec fn History.workload_on(self, date: Date, today: Date) -> Int {
  @jobs.sum(job => @counted_workload(job, date, today))
}

// Returns the job's workload if it's held on `date` and qualifies, and otherwise 0. It's inline
// since it runs for every job on every day.
internal inline fn History.workload_of(self, job: Job, date: Date, today: Date) -> Int {
  claim result == @counted_workload(job, date, today)

  if job.covers(date) and @qualifies(job, date, today) { job.percent } else { 0 }
}

// Returns the credit that `date` earns, going by what the trust has decided up to `today`.
internal fn History.credit_on(self, date: Date, today: Date) -> DayCredit {
  // Leave earns nothing, and any other day earns its qualifying workload, up to one full day.
  claim result
    == if @leave.any(leave => leave.from <= date <= leave.to) {
      0
    } else {
      min(@workload_on(date, today), 100)
    }

  // No day both pauses a deadline and earns credit.
  claim if is_paused_on(@leave, date, today) { result == 0 }

  if @leave.any(leave => leave.covers(date)) { return 0 }
  min(@jobs.sum(job => @workload_of(job, date, today)), full_day)
}

// Says whether deadlines stand still on `date`. Approval reaches back to the leave's first day.
pub fn is_paused_on(leave: [Leave], date: Date, today: Date) -> Bool {
  claim result == leave.any(away => {
    away.from <= date <= away.to and away.approved is some(made) and made <= today
  })

  leave.any(away => away.covers(date) and away.is_approved(today))
}
