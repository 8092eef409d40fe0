// The rules that compare two statements, or that cover a whole history. Nothing here runs.
part proofs/adding_up
part proofs/coming_true
part proofs/extending
part proofs/later_statements
part proofs/leaving_out
part proofs/new_awards
part proofs/repaying
part proofs/same_approvals
part proofs/staying_ahead

import time { Date, DayNumber }
import ./accounts {
  Account, Buyout, Period, after_day, after_days, after_share, credit_only_grows, due_after,
  is_repaid_within, only_repayments_change_what_is_due, has_awards, has_used, is_nested, need,
  nothing_is_served_late, only_needed_credit_is_used, wanted,
}
import ./awards { Award, bought_with, made_after, made_by }
import ./deadlines { Absences, calendar_end, calendar_start, days_used, more_days_use_more }
import ./decisions {
  divides, has_days_of, has_repayments_of, has_terms, is_decision_day, is_in_time, is_quiet,
  periods_to, service_on, terms_change_only_by_decisions,
}
import ./earnings { days_earn_a_day_at_most, earned_by, earned_by_job, earnings_to }
import ./finishes { as_agreed, has_right_finish }
import ./forecast {
  is_covered_by, outlook, outlook_is_nested, covered_stays_covered, stays_open_longer,
}
import ./graduates { Graduate }
import ./history { History, Job, Leave }
import ./ledger { repaid_by, same_repayments_make_same_ledger }
import ./obligations { Obligation, ledger_on, revise }
import ./standings { Standing, balances, has_right_status, reports }
import ./statements { assess, revise_all, served_on }

pub spec fn has_bought_nothing(accounts: [Account], day: Int) -> Bool {
  every account in accounts { due_after(account, day - 1) == account.required }
}

// What any one day adds across all the awards is what it earned, which is at most a full day. Less
// is added only if the awards that are open by today's terms need less.
pub proof fn a_day_counts_once(
  periods: [Period],
  count: Int,
  history: History,
  day: DayNumber,
  today: Date,
) {
  require is_nested(periods, count), day <= periods[periods.size - 1].ends

  spec before = after_days(periods, count, history, day - 1, today)
  spec added = after_days(periods, count, history, day, today).sum() - before.sum()
  spec earned = history.credit_on(Date.from_day_number(day), today)

  spec latest = periods[periods.size - 1].accounts

  claim added <= earned <= 100
  claim added >= min(earned, wanted(latest, before, day))

  // They get no more than that, unless repayments bought less at earlier terms than they do now.
  claim if has_bought_nothing(latest, day) { added == min(earned, wanted(latest, before, day)) }

  day_is_shared_out(before, periods, day, earned)
}

// The awards never show more days served than the jobs show earned.
pub proof fn no_more_is_served_than_the_jobs_show(graduate: Graduate, today: Date) {
  claim if assess(graduate, today) returns statement {
    statement.awards.sum(award => award.served.units)
      <= earnings_to(graduate.history, today).jobs.sum(job => job.credit.units)
  }

  if assess(graduate, today) returns statement
      and graduate.awards_on(today) returns awards
      and periods_to(awards, Absences(graduate.history.leave), today) returns periods {
    days_add_up(periods, awards.size, graduate.history, today.day_number(), today)
    served_adds_up(statement.awards, served_on(graduate, periods, today))
  }
}

// However many jobs are held together, they never show more than a day for each day since `first`.
pub proof fn the_jobs_show_no_more_days_than_have_passed(
  history: History,
  first: Date,
  today: Date,
) {
  require first <= today, every job in history.jobs { first <= job.from }

  claim earnings_to(history, today).jobs.sum(job => job.credit.units)
    <= (today.day_number() - first.day_number() + 1) * 100

  days_earn_a_day_at_most(history, first.day_number(), today.day_number(), today)
}

// How many of the job's days count, up to and including `last`.
pub spec fn days_counted(history: History, job: Job, last: Int, today: Date) -> Int {
  require last <= calendar_end
  decreases max(last - calendar_start + 1, 0)

  if last < calendar_start { return 0 }
  date = Date.from_day_number(last)
  counts = job.from <= date <= (job.to else date)
    and history.counts_on(job, date, today)
    and not history.leave.any(away => away.from <= date <= away.to)
  days_counted(history, job, last - 1, today) + if counts { 1 } else { 0 }
}

// Says that the qualifying jobs never add up to more than full time while `job` is held, up to
// `today`.
pub spec fn is_within_full_time(history: History, job: Job, today: Date) -> Bool {
  every date: Date {
    if job.from <= date <= (job.to else date) and date <= today {
      history.workload_on(date, today) <= 100
    }
  }
}

// A job shows its workload times its days that count. It's only less if it shared a day that was
// over full time.
pub proof fn a_job_shows_its_workload_times_its_days(history: History, at: Int, today: Date) {
  require 0 <= at < history.jobs.size

  spec job = history.jobs[at]
  spec by_hand = job.percent * days_counted(history, job, today.day_number(), today)
  claim 0 <= earnings_to(history, today).jobs[at].credit.units <= by_hand
  claim if is_within_full_time(history, job, today) {
    earnings_to(history, today).jobs[at].credit.units == by_hand
  }

  shares_add_up_to_workload(history, at, today.day_number(), today)
}

// Where the award at `at` comes on a statement of `today`, once it has been made.
pub spec fn row(awards: [Award], at: Int, today: Date) -> Int {
  require 0 <= at <= awards.size
  claim result >= 0

  made_by(awards[..at], today).size
}

// No award goes missing. Each is either in the table or named as not included, in its order.
pub proof fn each_award_is_listed_or_named(graduate: Graduate, today: Date, at: Int) {
  require 0 <= at < graduate.awards.size

  spec award = graduate.awards[at]
  spec listed_before = row(graduate.awards, at, today)
  claim if assess(graduate, today) returns statement {
    statement.awards.size == graduate.awards.count(each => each.is_made(today))
      and statement.awards.size + statement.not_included.size == graduate.awards.size
      and if award.agreed is some(made) and today < made {
        named = statement.not_included[at - listed_before]
        named.name == award.name and named.agreed == made
      } else {
        statement.awards[listed_before].name == award.name
      }
  }

  rows_line_up(graduate.awards, today, at)
  later_awards_line_up(graduate.awards, today, at)
}

// The two were signed and varied alike.
pub spec fn has_same_contract(one: Award, other: Award) -> Bool {
  one.name == other.name
    and one.amount == other.amount
    and one.service_days == other.service_days
    and one.starts == other.starts
    and one.deadline == other.deadline
    and one.agreed == other.agreed
    and one.variations == other.variations
}

// Says that `new` is `was`, apart from payments and repayments that are dated `today` or later.
pub spec fn is_same_award(new: Award, was: Award, today: Date) -> Bool {
  has_same_contract(new, was)
    and (every day in calendar_start - 1..today.day_number() {
      repaid_by(new.repayments, day) == repaid_by(was.repayments, day)
    })
    and (new.paid_off == was.paid_off
      or (was.paid_off is none and new.paid_off is some(payment) and today <= payment.on))
}

// Says that `new` has the same jobs, leave and qualifying schools as `was`, and that any withdrawal
// that it adds is dated after `today`.
pub spec fn has_same_past(new: History, was: History, today: Date) -> Bool {
  new.qualifying == was.qualifying
    and new.jobs == was.jobs
    and new.leave == was.leave
    and every each in new.withdrawn { today < each.from or was.withdrawn.has(each) }
}

// Says that `updated` is `graduate` with any awards, withdrawals, payments and repayments since
// the statement of `today`.
pub spec fn is_update_of(updated: Graduate, graduate: Graduate, today: Date) -> Bool {
  new = made_by(updated.awards, today)
  was = made_by(graduate.awards, today)
  has_same_past(updated.history, graduate.history, today)
    and new.size == was.size
    and every at in 0..new.size { is_same_award(new[at], was[at], today) }
}

// So the laws about an update also cover two statements of one record.
pub proof fn no_change_is_an_update(graduate: Graduate, today: Date) {
  claim is_update_of(graduate, graduate, today)
}

// An award that's agreed after the statement may be listed anywhere, and start on any date.
pub proof fn a_later_award_is_an_update(
  updated: Graduate,
  graduate: Graduate,
  at: Int,
  today: Date,
) {
  require 0 <= at < updated.awards.size, updated.awards[at].agreed is some(made) and today < made
  require graduate.awards == updated.awards.without(at), graduate.history == updated.history

  claim is_update_of(updated, graduate, today)
}

// Says that `updated` is `graduate` with one more repayment, at `place` in the award at `at`.
pub spec fn adds_repayment(updated: Graduate, graduate: Graduate, at: Int, place: Int) -> Bool {
  0 <= at < updated.awards.size
    and 0 <= place < updated.awards[at].repayments.size
    and graduate.history == updated.history
    and graduate.awards.size == updated.awards.size
    and (every other in 0..updated.awards.size {
      other == at or graduate.awards[other] == updated.awards[other]
    })
    and has_same_contract(updated.awards[at], graduate.awards[at])
    and graduate.awards[at].paid_off == updated.awards[at].paid_off
    and graduate.awards[at].repayments == updated.awards[at].repayments.without(place)
}

// So no repayment from the statement's date on takes away its teaching, or reopens an award.
pub proof fn a_later_repayment_is_an_update(
  updated: Graduate,
  graduate: Graduate,
  at: Int,
  place: Int,
  today: Date,
) {
  require adds_repayment(updated, graduate, at, place),
    today <= updated.awards[at].repayments[place].on

  claim is_update_of(updated, graduate, today)

  repayment_leaves_the_past(updated, graduate, at, place, today)
}

// Whatever an award has been credited, it still has on every later statement, unless its own
// service is cut below that in between. The record may have been updated since.
pub proof fn credit_is_never_taken_back(
  graduate: Graduate,
  updated: Graduate,
  earlier: Date,
  later: Date,
  at: Int,
  kept: Int,
) {
  require earlier <= later, is_update_of(updated, graduate, earlier)
  require 0 <= at < updated.awards.size, updated.awards[at].is_made(earlier)
  require every day in earlier.day_number()..=later.day_number() {
    service_on(updated.awards[at], day) >= kept
  }

  spec was_at = row(updated.awards, at, earlier)
  spec now_at = row(updated.awards, at, later)
  claim if assess(graduate, earlier) returns before and assess(updated, later) returns after {
    if before.awards[was_at].served.units >= kept { after.awards[now_at].served.units >= kept }
  }

  absences = Absences(graduate.history.leave)
  rows_line_up(updated.awards, earlier, at)
  rows_line_up(updated.awards, later, at)
  later_rows_keep_their_order(updated.awards, earlier, later, at)
  if assess(graduate, earlier) returns before
      and assess(updated, later) returns after
      and graduate.awards_on(earlier) returns old_awards
      and updated.awards_on(later) returns awards
      and periods_to(old_awards, absences, earlier) returns was
      and periods_to(awards, absences, later) returns new {
    prove every date: Date {
      date > earlier
        or updated.history.credit_on(date, later) >= graduate.history.credit_on(date, earlier)
    } by {
      past_work_still_counts(updated.history, graduate.history, date, earlier, later)
    }

    later_payments_leave_the_periods(
      was,
      made_by(updated.awards, earlier),
      old_awards,
      absences.leave,
      earlier,
    )
    later_periods_keep_credit(
      new, updated.history, later, was, graduate.history, earlier, awards, absences.leave, now_at,
      kept,
    )
    prove before.awards[was_at].served.units == served_on(graduate, was, earlier)[was_at]
    prove after.awards[now_at].served.units == served_on(updated, new, later)[now_at]
  }
}

// No later decision, withdrawal, award, payment or repayment reopens an award, short of a rise in
// its own service.
pub proof fn a_completed_award_stays_completed(
  graduate: Graduate,
  updated: Graduate,
  earlier: Date,
  later: Date,
  at: Int,
) {
  require earlier <= later, is_update_of(updated, graduate, earlier)
  require 0 <= at < updated.awards.size, updated.awards[at].is_made(earlier)
  require every day in earlier.day_number()..later.day_number() {
    service_on(updated.awards[at], day + 1) <= service_on(updated.awards[at], day)
  }

  spec was_at = row(updated.awards, at, earlier)
  spec now_at = row(updated.awards, at, later)
  claim if assess(graduate, earlier) returns before and assess(updated, later) returns after {
    if before.awards[was_at].status == :completed {
      after.awards[now_at].status == :completed and after.awards[now_at].price == 0
    }
  }

  award = updated.awards[at]
  required = service_on(award, later.day_number())
  rows_line_up(updated.awards, earlier, at)
  rows_line_up(updated.awards, later, at)
  prove made_by(graduate.awards, earlier)[was_at].service_days_on(earlier)
    == award.service_days_on(earlier)
  service_only_falls(award, earlier.day_number(), later.day_number())
  prove service_on(award, earlier.day_number()) >= required
  if assess(graduate, earlier) returns before {
    prove if before.awards[was_at].status == :completed {
      before.awards[was_at].served.units == service_on(award, earlier.day_number())
    }

    credit_is_never_taken_back(graduate, updated, earlier, later, at, required)
  }
}

// On an award without a `paid_off`, every cent that has been repaid is off its price or overpaid.
pub proof fn every_cent_counts(graduate: Graduate, today: Date, at: Int) {
  spec awards = graduate.awards_on(today)

  require 0 <= at < awards.size,
    awards[at].paid_off is none or (awards[at].paid_off is some(payment) and today < payment.on)

  spec cents =
    awards[at].repayments.sum(each => if each.on <= today { each.amount.units } else { 0 })
  spec service = awards[at].service_days_on(today) * 100
  claim if assess(graduate, today) returns statement {
    award = statement.awards[at]
    share = awards[at].amount_on(today).units * (service - award.served.units) / service
    award.repaid.units == cents
      and award.price.units == max(share - cents, 0)
      and award.overpaid.units == max(cents - share, 0)
      and (cents == 0 or (award.remaining == 0) == (award.price == 0))
  }

  prove cents == repaid_by(awards[at].repayments, today.day_number())
  if assess(graduate, today) returns statement
      and revise_all(awards, Absences(graduate.history.leave), today) returns revised {
    an_open_award_is_priced_today(statement.awards[at], awards[at], today)
    no_price_means_no_service(statement.awards[at], revised[at], statement.awards[at].served.units)
  }
}

// On an award with a `paid_off`, what was paid, plus what's waived, less what's overpaid, is
// exactly the lowest share. Nothing is waived on any other.
pub proof fn a_closed_award_adds_up(graduate: Graduate, today: Date, at: Int) {
  spec awards = graduate.awards_on(today)

  require 0 <= at < awards.size

  spec repaid = repaid_by(awards[at].repayments, today.day_number())
  claim if assess(graduate, today) returns statement {
    award = statement.awards[at]
    if awards[at].paid_off is some(payment) and payment.on <= today {
      payment.amount.units + repaid + award.waived.units - award.overpaid.units
        == awards[at].share_due(award.served.units, today.day_number())
    } else {
      award.waived == 0
    }
  }
}

// Once an award has its `paid_off`, no later statement shows less overpaid on it. The record may
// have been updated since, so long as it has lost no repayment.
pub proof fn a_closed_award_keeps_its_overpayment(
  graduate: Graduate,
  updated: Graduate,
  earlier: Date,
  later: Date,
  at: Int,
) {
  require earlier <= later, is_update_of(updated, graduate, earlier)
  require 0 <= at < updated.awards.size, updated.awards[at].is_made(earlier)

  spec was_at = row(updated.awards, at, earlier)
  spec now_at = row(updated.awards, at, later)
  claim if assess(graduate, earlier) returns before and assess(updated, later) returns after {
    was = made_by(graduate.awards, earlier)[was_at]
    if was.paid_off is some(payment)
        and payment.on <= earlier
        and repaid_by(updated.awards[at].repayments, earlier.day_number())
          >= repaid_by(was.repayments, earlier.day_number()) {
      after.awards[now_at].overpaid >= before.awards[was_at].overpaid
    }
  }

  rows_line_up(updated.awards, earlier, at)
  rows_line_up(updated.awards, later, at)
  if assess(graduate, earlier) returns before and assess(updated, later) returns after {
    award = updated.awards[at]
    was = made_by(graduate.awards, earlier)[was_at]
    has = after.awards[now_at].served.units
    if was.paid_off is some(payment) and payment.on <= earlier {
      // She only loses teaching to a cut in service, which leaves no share at all.
      if every day in earlier.day_number()..=later.day_number() { service_on(award, day) > has } {
        credit_is_never_taken_back(graduate, updated, earlier, later, at, has + 1)
      }

      overpayments_only_grow(
        after.awards[now_at],
        before.awards[was_at],
        award,
        was,
        earlier,
        later,
      )
    }
  }
}

// A repayment on the day of a quote takes its whole amount off that quote, and the rest is
// overpaid. So repaying the quoted price leaves nothing owing.
pub proof fn a_repayment_comes_off_the_quote(
  updated: Graduate,
  graduate: Graduate,
  at: Int,
  place: Int,
  today: Date,
) {
  require adds_repayment(updated, graduate, at, place), updated.awards[at].paid_off is none
  require updated.awards[at].repayments[place].on == today

  spec cents = updated.awards[at].repayments[place].amount.units
  spec shown = row(updated.awards, at, today)
  claim if assess(graduate, today) returns before and assess(updated, today) returns after {
    quote = before.awards[shown]
    award = after.awards[shown]
    award.price.units == max(quote.price.units - cents, 0)
      and award.overpaid.units == quote.overpaid.units + max(cents - quote.price.units, 0)
      and (cents < quote.price.units or award.remaining == 0)
  }

  repayment_leaves_the_past(updated, graduate, at, place, today)
  rows_line_up(updated.awards, today, at)
  rows_line_up(graduate.awards, today, at)
  updates_leave_the_teaching(updated, graduate, at, today)
  updates_leave_the_teaching(graduate, updated, at, today)
  every_cent_counts(graduate, today, shown)
  every_cent_counts(updated, today, shown)
  prove updated.awards[at].repayments.sum(each => if each.on <= today {
    each.amount.units
  } else {
    0
  })
    == graduate.awards[at].repayments.sum(each => if each.on <= today {
      each.amount.units
    } else {
      0
    }) + cents
}

// Says that no award, variation, approval, acceptance, payment or repayment is dated after
// `earlier`, up to and including `later`.
pub spec fn is_uneventful(graduate: Graduate, earlier: Date, later: Date) -> Bool {
  is_quiet(graduate.awards, graduate.history.leave, earlier.day_number(), later.day_number())
    and (every job in graduate.history.jobs {
      not (job.accepted is some(made) and earlier < made <= later)
    })
    and every award in graduate.awards { is_unpaid_between(award, earlier, later) }
}

pub spec fn is_unpaid_between(award: Award, earlier: Date, later: Date) -> Bool {
  not (award.paid_off is some(payment) and earlier < payment.on <= later)
    and every each in award.repayments { not (earlier < each.on <= later) }
}

// If the trust decides nothing more, an award that's on track ends on its finishing date, and not
// before. One that's behind or overdue never does. With nothing repaid, it ends as completed.
pub proof fn the_forecast_comes_true(graduate: Graduate, today: Date, later: Date, at: Int) {
  spec awards = graduate.awards_on(today)

  require is_uneventful(graduate, today, later), 0 <= at < awards.size

  claim if assess(graduate, today) returns before and assess(graduate, later) returns after {
    forecast = before.awards[at]
    is_due = forecast.finishes is some(date) and date <= later
    (after.awards[at].status is :completed | :paid_off)
        == (forecast.status is not :behind | :overdue and is_due)
      and (forecast.repaid > 0
        or (after.awards[at].status == :completed)
          == (forecast.status is :on_track | :completed and is_due))
  }

  absences = Absences(graduate.history.leave)
  quiet_days_make_no_award(graduate.awards, graduate.history.leave, today, later)
  the_outlook_comes_true(graduate, today, later, at)
  the_outlook_comes_true(graduate, today, today, at)
  if assess(graduate, today) returns before
      and assess(graduate, later) returns after
      and revise_all(awards, absences, today) returns revised
      and periods_to(awards, absences, today) returns past {
    prove past[past.size - 1].accounts == revised.map(obligation => obligation.opening_account())
    ahead = as_agreed(past, revised)
    outlook_is_nested(past, past[past.size - 1].accounts)
    if revised[at].paid_off is none {
      figures_follow_the_cover(
        before.awards[at],
        revised[at],
        before.awards[at].served.units,
        today.day_number(),
      )
      figures_follow_the_cover(
        after.awards[at],
        revised[at],
        after.awards[at].served.units,
        later.day_number(),
      )
      status_follows_the_outlook(
        before.awards,
        at,
        revised,
        past,
        graduate.history,
        today,
        later.day_number(),
      )
    } else {
      prove has_right_finish(before.awards, at, revised, past, graduate.history, today)
      prove revised[at].paid_off is some(payment) and payment.on <= today
      prove before.awards[at].finishes is some(date) and date <= today

      // The payment closed it, so it gains nothing more.
      nothing_is_served_late(
        ahead,
        awards.size,
        graduate.history,
        today.day_number(),
        later.day_number(),
        today,
        at,
      )
    }
  }
}

// The two differ at most in their order, and in leave that hasn't been approved by `today`.
pub spec fn has_same_approvals(one: [Leave], other: [Leave], today: Date) -> Bool {
  (every away in one { not away.is_approved(today) or other.has(away) })
    and every away in other { not away.is_approved(today) or one.has(away) }
}

// The two histories have the same approved leave, and no day earns less in `more`.
pub spec fn has_more_service(more: History, less: History, today: Date) -> Bool {
  has_same_approvals(more.leave, less.leave, today)
    and every date: Date { more.credit_on(date, today) >= less.credit_on(date, today) }
}

pub proof fn more_service_never_raises_a_price(more: Graduate, less: Graduate, today: Date) {
  require more.awards == less.awards, has_more_service(more.history, less.history, today)

  claim if assess(more, today) returns lower and assess(less, today) returns higher {
    lower.price <= higher.price
      and lower.awards.size == higher.awards.size
      and every at in 0..lower.awards.size { lower.awards[at].price <= higher.awards[at].price }
  }

  awards = more.awards_on(today)
  last = today.day_number()
  prove less.awards_on(today) == awards
  if assess(more, today) returns lower
      and assess(less, today) returns higher
      and Absences(more.history.leave) returns more_absences
      and Absences(less.history.leave) returns less_absences
      and revise_all(awards, more_absences, today) returns more_revised
      and revise_all(awards, less_absences, today) returns less_revised
      and periods_to(awards, more_absences, today) returns new
      and periods_to(awards, less_absences, today) returns was {
    same_approvals_give_same_periods(
      new, was, awards, more_absences.leave, less_absences.leave, today,
    )
    latest = new[new.size - 1].accounts
    days_stay_ahead(new, more.history, today, was, less.history, today, latest, last)
    ahead = served_on(more, new, today)
    behind = served_on(less, was, today)
    prove every at in 0..awards.size {
      latest[at].required == awards[at].service_days_on(today) * 100
    }

    prove every at in 0..awards.size { lower.awards[at].price <= higher.awards[at].price } by {
      more_served_costs_no_more(
        more_revised[at],
        lower.awards[at],
        ahead[at],
        less_revised[at],
        higher.awards[at],
        behind[at],
      )
    }
  }
}

// Longer jobs, higher workloads and more kinds of qualifying school are all covered by this.
pub proof fn more_work_is_more_service(more: History, less: History, today: Date) {
  require more.leave == less.leave
  require every date: Date {
    more.workload_on(date, today) >= less.workload_on(date, today)
  }

  claim has_more_service(more, less, today)
}

// The same kinds of school count in both, and on the same days.
pub spec fn has_same_policy(one: History, other: History) -> Bool {
  one.qualifying == other.qualifying and one.withdrawn == other.withdrawn
}

// A new job is more service, wherever it's listed and whether or not it qualifies.
pub proof fn another_job_is_more_service(more: History, less: History, at: Int, today: Date) {
  require has_same_policy(more, less), more.leave == less.leave
  require 0 <= at < more.jobs.size, less.jobs == more.jobs.without(at)

  claim has_more_service(more, less, today)
}

pub proof fn accepting_a_job_is_more_service(more: History, less: History, at: Int, today: Date) {
  require has_same_policy(more, less), more.leave == less.leave
  require 0 <= at < more.jobs.size,
    less.jobs == more.jobs.with_item_at(at, Job { ..more.jobs[at], accepted: none })

  claim has_more_service(more, less, today)
}

// Teaching in place of leave that hasn't been approved is more service, whether that's for some of
// its days or for all of them.
pub proof fn less_unapproved_leave_is_more_service(more: History, less: History, today: Date) {
  require has_same_policy(more, less), more.jobs == less.jobs
  require has_same_approvals(more.leave, less.leave, today)
  require every away in more.leave {
    any longer in less.leave { longer.from <= away.from and away.to <= longer.to }
  }

  claim has_more_service(more, less, today)
}
