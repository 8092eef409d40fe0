// More service never raises a price, and what counts as more.
part of laws

// The two differ at most in their order, and in leave that hasn't been approved by `today`.
pub spec fn has_same_approvals(one: [Leave], other: [Leave], today: Date) -> Bool {
  (every away in one { not away.is_approved(today) or other.has(away) })
    and every away in other { not away.is_approved(today) or one.has(away) }
}

// The two histories have the same approved leave, and no day earns less in `more`.
pub spec fn has_more_service(more: History, less: History, today: Date) -> Bool {
  has_same_approvals(more.leave, less.leave, today)
    and every date: Date { more.credit_on(date, today) >= less.credit_on(date, today) }
}

pub proof fn more_service_never_raises_a_price(more: Graduate, less: Graduate, today: Date) {
  require more.awards == less.awards, has_more_service(more.history, less.history, today)

  claim if assess(more, today) returns lower and assess(less, today) returns higher {
    lower.price <= higher.price
      and lower.awards.size == higher.awards.size
      and every at in 0..lower.awards.size { lower.awards[at].price <= higher.awards[at].price }
  }

  awards = more.awards_on(today)
  last = today.day_number()
  prove less.awards_on(today) == awards
  if assess(more, today) returns lower
      and assess(less, today) returns higher
      and Absences(more.history.leave) returns more_absences
      and Absences(less.history.leave) returns less_absences
      and revise_all(awards, more_absences, today) returns more_revised
      and revise_all(awards, less_absences, today) returns less_revised
      and periods_to(awards, more_absences, today) returns new
      and periods_to(awards, less_absences, today) returns was {
    same_approvals_give_same_periods(
      new, was, awards, more_absences.leave, less_absences.leave, today,
    )
    latest = new[new.size - 1].accounts
    days_stay_ahead(new, more.history, today, was, less.history, today, latest, last)
    ahead = served_on(more, new, today)
    behind = served_on(less, was, today)
    prove every at in 0..awards.size {
      latest[at].required == awards[at].service_days_on(today) * 100
    }

    prove every at in 0..awards.size { lower.awards[at].price <= higher.awards[at].price } by {
      more_served_costs_no_more(
        more_revised[at],
        lower.awards[at],
        ahead[at],
        less_revised[at],
        higher.awards[at],
        behind[at],
      )
    }
  }
}

// Longer jobs, higher workloads and more kinds of qualifying school are all covered by this.
pub proof fn more_work_is_more_service(more: History, less: History, today: Date) {
  require more.leave == less.leave
  require every date: Date {
    more.workload_on(date, today) >= less.workload_on(date, today)
  }

  claim has_more_service(more, less, today)
}

// The same kinds of school count in both, and on the same days.
pub spec fn has_same_policy(one: History, other: History) -> Bool {
  one.qualifying == other.qualifying and one.withdrawn == other.withdrawn
}

// A new job is more service, wherever it's listed and whether or not it qualifies.
pub proof fn another_job_is_more_service(more: History, less: History, at: Int, today: Date) {
  require has_same_policy(more, less), more.leave == less.leave
  require 0 <= at < more.jobs.size, less.jobs == more.jobs.without(at)

  claim has_more_service(more, less, today)
}

pub proof fn accepting_a_job_is_more_service(more: History, less: History, at: Int, today: Date) {
  require has_same_policy(more, less), more.leave == less.leave
  require 0 <= at < more.jobs.size,
    less.jobs == more.jobs.with_item_at(at, Job { ..more.jobs[at], accepted: none })

  claim has_more_service(more, less, today)
}

// Teaching in place of leave that hasn't been approved is more service, whether that's for some of
// its days or for all of them.
pub proof fn less_unapproved_leave_is_more_service(more: History, less: History, today: Date) {
  require has_same_policy(more, less), more.jobs == less.jobs
  require has_same_approvals(more.leave, less.leave, today)
  require every away in more.leave {
    any longer in less.leave { longer.from <= away.from and away.to <= longer.to }
  }

  claim has_more_service(more, less, today)
}
