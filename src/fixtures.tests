// Short ways to write the values that tests need.
import time { Date }
import ./awards { Award, DayCount, Money, Payment, Repayment }
import ./graduates { Graduate }
import ./history { History, Job, Leave, Percent }
import ./report
import ./standings { Days }
import ./statements { Statement, assess }

pub fn date(text: Str) -> Date { Date.read(text) else panic("a test's dates are valid") }

// A job that qualifies under `history_of`.
pub fn kura_job(from: Str, to: Str?, percent: Percent = 100) -> Job {
  Job {
    school: "Te Kura o Awanui",
    kind: :kura_kaupapa,
    from: date(from),
    to: to.map(text => date(text)),
    percent,
  }
}

// A full-time job that doesn't qualify under `history_of` unless it's accepted.
pub fn other_job(from: Str, to: Str?, accepted: Str? = none) -> Job {
  Job {
    ..kura_job(from, to),
    school: "Harbour College",
    kind: :english_medium,
    accepted: accepted.map(text => date(text)),
  }
}

// Leave that was approved on its first day.
pub fn approved_leave(from: Str, to: Str) -> Leave {
  Leave { from: date(from), to: date(to), approved: date(from) }
}

pub fn unapproved_leave(from: Str, to: Str) -> Leave { Leave { from: date(from), to: date(to) } }

pub fn history_of(take jobs: List<Job>, take leave: List<Leave> = []) -> History {
  History { qualifying: [:kura_kaupapa, :wharekura], jobs, leave }
}

pub fn award(
  name: Str,
  amount: Money,
  service_days: DayCount,
  starts: Str,
  deadline: Str,
) -> Award {
  Award { name, amount, service_days, starts: date(starts), deadline: date(deadline) }
}

// Each day of service is worth $100.
pub fn degree() -> Award { award("Degree", 10_000, 100, "2025-01-01", "2025-12-31") }

// Each day of service is worth $50.
pub fn diploma() -> Award { award("Diploma", 2_500, 50, "2025-01-01", "2026-12-31") }

pub fn repayment(on: Str, amount: Money) -> Repayment { Repayment { on: date(on), amount } }

// The same award, closed by a `paid_off` of `amount`.
pub fn paid_off(open: Award, on: Str, amount: Money) -> Award {
  Award { ..open, paid_off: Payment { on: date(on), amount } }
}

// Leaves out each drawn entry that repeats an earlier one, since a record can't have it twice.
pub fn distinct<T: Key + Copy>(entries: [T]) -> List<T> { Set.of(entries).keys() }

pub fn statement(today: Str, awards: [Award], jobs: [Job] = [], leave: [Leave] = []) -> Statement {
  assess(Graduate { awards, history: history_of(jobs, leave) }, date(today))
}

pub fn served(shown: Statement) -> List<Days> { shown.awards.map(each => each.served) }

pub fn prices(shown: Statement) -> List<Money> { shown.awards.map(each => each.price) }

// What the command prints for a record in JSON.
pub fn printed_for(record: Str, today: Str) -> Text {
  report.text(assess(Graduate.from_json(record), date(today)))
}
