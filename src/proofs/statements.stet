// A lemma about the date that a statement gives for an award.
part of statements

proof fn finish_is_right(
  awards: [Standing],
  at: Int,
  revised: [Obligation],
  past: [Period],
  history: History,
  today: Date,
  in_time: DayNumber?,
  at_last: DayNumber?,
) {
  require 0 <= at < awards.size, awards.size == revised.size <= Size.max_items()
  require finishes_on(as_agreed(past, revised), history, today, at, in_time)
  require finishes_on(if_extended(past, revised, awards), history, today, at, at_last)
  require awards[at].finishes?.day_number() == revised[at].finishing_day(in_time, at_last)
  claim has_right_finish(awards, at, revised, past, history, today)
}
