// Lemmas about the date, the overpayment and the waiver that a statement gives for an award.
part of statements

proof fn finish_is_right(
  awards: [Standing],
  at: Int,
  revised: [Obligation],
  past: [Period],
  history: History,
  today: Date,
  in_time: DayNumber?,
  at_last: DayNumber?,
) {
  require 0 <= at < awards.size, awards.size == revised.size <= Size.max_items()
  require finishes_on(as_agreed(past, revised), history, today, at, in_time)
  require finishes_on(if_extended(past, revised, awards), history, today, at, at_last)
  require awards[at].finishes?.day_number() == revised[at].finishing_day(in_time, at_last)
  claim has_right_finish(awards, at, revised, past, history, today)
}

proof fn payments_balance(
  shown: Standing,
  award: Award,
  obligation: Obligation,
  share: Money,
  absences: Absences,
  today: Date,
) {
  require obligations.revise(award, ledger_on(award, today), absences, today) == obligation
  require share.units == award.share_due(shown.served.units, today.day_number())
  require shown.overpaid == obligation.overpaid(share), shown.waived == obligation.waived(share)
  claim balances(shown, award, today)
}
