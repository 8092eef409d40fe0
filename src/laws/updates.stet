// What a later statement keeps, and which edits count as updates.
part of laws

// The two were signed and varied alike.
pub spec fn has_same_contract(one: Award, other: Award) -> Bool {
  one.name == other.name
    and one.amount == other.amount
    and one.service_days == other.service_days
    and one.starts == other.starts
    and one.deadline == other.deadline
    and one.agreed == other.agreed
    and one.variations == other.variations
}

// Says that `new` is `was`, apart from a `paid_off` or repayments dated `today` or later.
pub spec fn is_same_award(new: Award, was: Award, today: Date) -> Bool {
  has_same_contract(new, was)
    and (every day in calendar_start - 1..today.day_number() {
      repaid_by(new.repayments, day) == repaid_by(was.repayments, day)
    })
    and (new.paid_off == was.paid_off
      or (was.paid_off is none and new.paid_off is some(payment) and today <= payment.on))
}

// Says that `new` has the same jobs, leave and qualifying schools as `was`, and that any withdrawal
// that it adds is dated after `today`.
pub spec fn has_same_past(new: History, was: History, today: Date) -> Bool {
  new.qualifying == was.qualifying
    and new.jobs == was.jobs
    and new.leave == was.leave
    and every each in new.withdrawn { today < each.from or was.withdrawn.has(each) }
}

// Says that `updated` is `graduate` with any award, withdrawal, `paid_off` or repayment since
// the statement of `today`.
pub spec fn is_update_of(updated: Graduate, graduate: Graduate, today: Date) -> Bool {
  new = made_by(updated.awards, today)
  was = made_by(graduate.awards, today)
  has_same_past(updated.history, graduate.history, today)
    and new.size == was.size
    and every at in 0..new.size { is_same_award(new[at], was[at], today) }
}

// So the laws about an update also cover two statements of one record.
pub proof fn no_change_is_an_update(graduate: Graduate, today: Date) {
  claim is_update_of(graduate, graduate, today)
}

// An award that's agreed after the statement may be listed anywhere, and start on any date.
pub proof fn a_later_award_is_an_update(
  updated: Graduate,
  graduate: Graduate,
  at: Int,
  today: Date,
) {
  require 0 <= at < updated.awards.size, updated.awards[at].agreed is some(made) and today < made
  require graduate.awards == updated.awards.without(at), graduate.history == updated.history

  claim is_update_of(updated, graduate, today)
}

// Says that `updated` is `graduate` with one more repayment, at `place` in the award at `at`.
pub spec fn adds_repayment(updated: Graduate, graduate: Graduate, at: Int, place: Int) -> Bool {
  0 <= at < updated.awards.size
    and 0 <= place < updated.awards[at].repayments.size
    and graduate.history == updated.history
    and graduate.awards.size == updated.awards.size
    and (every other in 0..updated.awards.size {
      other == at or graduate.awards[other] == updated.awards[other]
    })
    and has_same_contract(updated.awards[at], graduate.awards[at])
    and graduate.awards[at].paid_off == updated.awards[at].paid_off
    and graduate.awards[at].repayments == updated.awards[at].repayments.without(place)
}

// So no repayment from the statement's date on takes away its teaching, or reopens an award.
pub proof fn a_later_repayment_is_an_update(
  updated: Graduate,
  graduate: Graduate,
  at: Int,
  place: Int,
  today: Date,
) {
  require adds_repayment(updated, graduate, at, place),
    today <= updated.awards[at].repayments[place].on

  claim is_update_of(updated, graduate, today)

  repayment_leaves_the_past(updated, graduate, at, place, today)
}

// Whatever an award has been credited, it still has on every later statement, unless its own
// service is cut below that in between. The record may have been updated since.
pub proof fn credit_is_never_taken_back(
  graduate: Graduate,
  updated: Graduate,
  earlier: Date,
  later: Date,
  at: Int,
  kept: Int,
) {
  require earlier <= later, is_update_of(updated, graduate, earlier)
  require 0 <= at < updated.awards.size, updated.awards[at].is_made(earlier)
  require every day in earlier.day_number()..=later.day_number() {
    service_on(updated.awards[at], day) >= kept
  }

  spec was_at = row(updated.awards, at, earlier)
  spec now_at = row(updated.awards, at, later)
  claim if assess(graduate, earlier) returns before and assess(updated, later) returns after {
    if before.awards[was_at].served.units >= kept { after.awards[now_at].served.units >= kept }
  }

  absences = Absences(graduate.history.leave)
  rows_line_up(updated.awards, earlier, at)
  rows_line_up(updated.awards, later, at)
  later_rows_keep_their_order(updated.awards, earlier, later, at)
  if assess(graduate, earlier) returns before
      and assess(updated, later) returns after
      and graduate.awards_on(earlier) returns old_awards
      and updated.awards_on(later) returns awards
      and periods_to(old_awards, absences, earlier) returns was
      and periods_to(awards, absences, later) returns new {
    prove every date: Date {
      date > earlier
        or updated.history.credit_on(date, later) >= graduate.history.credit_on(date, earlier)
    } by {
      past_work_still_counts(updated.history, graduate.history, date, earlier, later)
    }

    later_payments_leave_the_periods(
      was,
      made_by(updated.awards, earlier),
      old_awards,
      absences.leave,
      earlier,
    )
    later_periods_keep_credit(
      new, updated.history, later, was, graduate.history, earlier, awards, absences.leave, now_at,
      kept,
    )
    prove before.awards[was_at].served.units == served_on(graduate, was, earlier)[was_at]
    prove after.awards[now_at].served.units == served_on(updated, new, later)[now_at]
  }
}

// No later decision, withdrawal, award, `paid_off` or repayment reopens an award, short of a rise
// in its own service.
pub proof fn a_completed_award_stays_completed(
  graduate: Graduate,
  updated: Graduate,
  earlier: Date,
  later: Date,
  at: Int,
) {
  require earlier <= later, is_update_of(updated, graduate, earlier)
  require 0 <= at < updated.awards.size, updated.awards[at].is_made(earlier)
  require every day in earlier.day_number()..later.day_number() {
    service_on(updated.awards[at], day + 1) <= service_on(updated.awards[at], day)
  }

  spec was_at = row(updated.awards, at, earlier)
  spec now_at = row(updated.awards, at, later)
  claim if assess(graduate, earlier) returns before and assess(updated, later) returns after {
    if before.awards[was_at].status == :completed {
      after.awards[now_at].status == :completed and after.awards[now_at].price == 0
    }
  }

  award = updated.awards[at]
  required = service_on(award, later.day_number())
  rows_line_up(updated.awards, earlier, at)
  rows_line_up(updated.awards, later, at)
  prove made_by(graduate.awards, earlier)[was_at].service_days_on(earlier)
    == award.service_days_on(earlier)
  service_only_falls(award, earlier.day_number(), later.day_number())
  prove service_on(award, earlier.day_number()) >= required
  if assess(graduate, earlier) returns before {
    prove if before.awards[was_at].status == :completed {
      before.awards[was_at].served.units == service_on(award, earlier.day_number())
    }

    credit_is_never_taken_back(graduate, updated, earlier, later, at, required)
  }
}
