// Lemmas that show what one more repayment changes, and what it doesn't.
part of laws

proof fn same_awards_line_up(new: [Award], was: [Award], today: Date) {
  require new.size == was.size, every at in 0..new.size { is_same_award(new[at], was[at], today) }
  decreases new.size

  spec new_rows = made_by(new, today)
  spec old_rows = made_by(was, today)
  claim new_rows.size == old_rows.size
    and every at in 0..new_rows.size { is_same_award(new_rows[at], old_rows[at], today) }

  if new.size > 0 {
    same_awards_line_up(new[..new.size - 1], was[..new.size - 1], today)
  }
}

proof fn repayment_leaves_the_past(
  updated: Graduate,
  graduate: Graduate,
  at: Int,
  place: Int,
  today: Date,
) {
  require adds_repayment(updated, graduate, at, place),
    today <= updated.awards[at].repayments[place].on
  claim is_update_of(updated, graduate, today) and is_update_of(graduate, updated, today)
  claim row(updated.awards, at, today) == row(graduate.awards, at, today)

  same_awards_line_up(updated.awards, graduate.awards, today)
  same_awards_line_up(graduate.awards, updated.awards, today)
}

proof fn updates_leave_the_teaching(updated: Graduate, graduate: Graduate, at: Int, today: Date) {
  require is_update_of(updated, graduate, today),
    0 <= at < updated.awards.size,
    updated.awards[at].is_made(today)

  spec shown = row(updated.awards, at, today)
  claim if assess(graduate, today) returns before and assess(updated, today) returns after {
    after.awards[shown].served >= before.awards[shown].served
  }

  rows_line_up(updated.awards, today, at)
  prove made_by(graduate.awards, today)[shown].service_days_on(today)
    == updated.awards[at].service_days_on(today)
  if assess(graduate, today) returns before {
    credit_is_never_taken_back(
      graduate,
      updated,
      today,
      today,
      at,
      before.awards[shown].served.units,
    )
  }
}
