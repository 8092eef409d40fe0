// Lemmas that show that leave has no part in the periods until it's approved.
part of laws

proof fn same_approvals_use_same_days(
  one: [Leave],
  other: [Leave],
  first: DayNumber,
  last: Int,
  as_of: Date,
) {
  require last <= calendar_end, has_same_approvals(one, other, as_of)
  decreases max(last - first + 1, 0)
  claim days_used(one, first, last, as_of) == days_used(other, first, last, as_of)

  if last >= first {
    same_approvals_use_same_days(one, other, first, last - 1, as_of)
  }
}

proof fn same_approvals_open_same_days(
  account: Account,
  award: Award,
  one: [Leave],
  other: [Leave],
  as_of: DayNumber,
  today: Date,
) {
  require as_of <= today.day_number(), has_same_approvals(one, other, today)
  require has_days_of(account, award, other, as_of)
  claim has_days_of(account, award, one, as_of)

  prove every day in account.first_day..=as_of {
    is_in_time(award, one, day, as_of) == is_in_time(award, other, day, as_of)
  } by {
    same_approvals_use_same_days(
      one,
      other,
      award.starts.day_number(),
      day - 1,
      Date.from_day_number(as_of),
    )
  }
}

proof fn same_approvals_give_same_periods(
  new: [Period],
  was: [Period],
  awards: [Award],
  one: [Leave],
  other: [Leave],
  today: Date,
) {
  spec last = today.day_number()

  require has_same_approvals(one, other, today)
  require has_terms(new, awards, one), divides(new.map(period => period.ends), awards, one, last)
  require has_terms(was, awards, other),
    divides(was.map(period => period.ends), awards, other, last)

  claim new.size > 0 and new[new.size - 1].ends == last
  claim carries_on(new, was, new[new.size - 1].accounts, last)

  prove every index in 0..was.size {
    every at in 0..awards.size {
      has_days_of(was[index].accounts[at], awards[at], one, was[index].ends)
    }
  } by {
    same_approvals_open_same_days(
      was[index].accounts[at],
      awards[at],
      one,
      other,
      was[index].ends,
      today,
    )
  }

  periods_carry_on(new, was, awards, one, last, last)
}
