// Lemmas that show that leaving out the awards that haven't been made changes no other's credit.
part of laws

// Says that a long list is a short one with gaps. `rows` counts the items that the short one has
// before each position of the long one, and then in all.
spec fn is_numbering(rows: [Int], long: Int, short: Int) -> Bool {
  rows.size == long + 1
    and long >= 0
    and rows[0] == 0
    and rows[long] == short
    and every at in 0..long { 0 <= rows[at] <= rows[at + 1] <= min(rows[at] + 1, short) }
}

spec fn is_kept(rows: [Int], at: Int) -> Bool {
  require 0 <= at < rows.size - 1

  rows[at] < rows[at + 1]
}

// Each award that's kept has the same credit in both, and the others have none.
spec fn has_same_credit(all: [Int], few: [Int], rows: [Int]) -> Bool {
  is_numbering(rows, all.size, few.size) and every at in 0..all.size {
    all[at] == if is_kept(rows, at) { few[rows[at]] } else { 0 }
  }
}

// Each award that's kept has the same account in both, and the others need nothing.
spec fn has_same_needs(all: [Account], few: [Account], rows: [Int]) -> Bool {
  is_numbering(rows, all.size, few.size) and every at in 0..all.size {
    if is_kept(rows, at) { all[at] == few[rows[at]] } else { all[at].required == 0 }
  }
}

spec fn has_same_periods(all: [Period], few: [Period], rows: [Int]) -> Bool {
  all.size == few.size and every index in 0..all.size {
    all[index].ends == few[index].ends
      and has_same_needs(all[index].accounts, few[index].accounts, rows)
  }
}

proof fn gaps_want_nothing(
  served: [Int],
  all: [Account],
  shown: [Int],
  few: [Account],
  rows: [Int],
  day: Int,
  count: Int,
) {
  require has_same_credit(served, shown, rows), has_same_needs(all, few, rows)
  require 0 <= count <= all.size
  decreases count
  claim wanted(all[..count], served, day) == wanted(few[..rows[count]], shown, day)

  if count > 0 {
    gaps_want_nothing(served, all, shown, few, rows, day, count - 1)
  }
}

proof fn allotting_skips_gaps(
  served: [Int],
  all: [Account],
  shown: [Int],
  few: [Account],
  rows: [Int],
  day: Int,
  credit: Int,
) {
  require has_same_credit(served, shown, rows), has_same_needs(all, few, rows)
  claim has_same_credit(
    after_allotting(served, all, day, credit),
    after_allotting(shown, few, day, credit),
    rows,
  )
  claim wanted(all, served, day) == wanted(few, shown, day)

  prove every at in 0..all.size + 1 {
    wanted(all[..at], served, day) == wanted(few[..rows[at]], shown, day)
  } by {
    // So as much of the credit reaches each award that's kept.
    gaps_want_nothing(served, all, shown, few, rows, day, at)
  }
}

proof fn day_skips_gaps(
  served: [Int],
  all: [Period],
  shown: [Int],
  few: [Period],
  rows: [Int],
  day: Int,
  credit: Int,
) {
  require has_awards(all, served.size), has_awards(few, shown.size), credit >= 0
  require has_same_credit(served, shown, rows), has_same_periods(all, few, rows)
  decreases all.size
  claim has_same_credit(
    after_day(served, all, day, credit),
    after_day(shown, few, day, credit),
    rows,
  )
  claim left_by(all, served, day, credit) == left_by(few, shown, day, credit)

  end = all.size - 1
  if end >= 0 {
    day_skips_gaps(served, all[..end], shown, few[..end], rows, day, credit)
    periods_allot_what_is_left(served, all, day, credit)
    periods_allot_what_is_left(shown, few, day, credit)
    if day <= all[end].ends {
      allotting_skips_gaps(
        after_day(served, all[..end], day, credit),
        all[end].accounts,
        after_day(shown, few[..end], day, credit),
        few[end].accounts,
        rows,
        day,
        left_by(all[..end], served, day, credit),
      )
    }
  }
}

proof fn days_skip_gaps(
  all: [Period],
  long: Int,
  few: [Period],
  short: Int,
  rows: [Int],
  history: History,
  last: Int,
  today: Date,
) {
  require has_awards(all, long), has_awards(few, short), last <= calendar_end, short >= 0
  require is_numbering(rows, long, short), has_same_periods(all, few, rows)
  decreases max(last - calendar_start + 1, 0)
  claim has_same_credit(
    after_days(all, long, history, last, today),
    after_days(few, short, history, last, today),
    rows,
  )

  if last >= calendar_start {
    days_skip_gaps(all, long, few, short, rows, history, last - 1, today)
    day_skips_gaps(
      after_days(all, long, history, last - 1, today),
      all,
      after_days(few, short, history, last - 1, today),
      few,
      rows,
      last,
      history.credit_on(Date.from_day_number(last), today),
    )
  }
}
