// Lemmas about the days before any job begins.
part of earnings

proof fn nothing_is_earned_early(credits: [Int], history: History, last: Int, today: Date) {
  require last <= calendar_end, every job in history.jobs { last < job.from.day_number() }
  require credits.size == history.jobs.size, every credit in credits { credit == 0 }
  decreases max(last - calendar_start + 1, 0)
  claim has_earned(credits, history, last, today)

  if last >= calendar_start { nothing_is_earned_early(credits, history, last - 1, today) }
}

pub proof fn days_earn_a_day_at_most(history: History, first: Int, last: Int, today: Date) {
  require last <= calendar_end, every job in history.jobs { first <= job.from.day_number() }
  decreases max(last - calendar_start + 1, 0)
  claim earned_by(history, last, today) <= max(last - first + 1, 0) * 100

  if last >= calendar_start { days_earn_a_day_at_most(history, first, last - 1, today) }
}
