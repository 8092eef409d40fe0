import ./awards { Variation }
import ./fixtures {
  approved_leave, award, date, degree, diploma, kura_job, other_job, prices, served, statement,
  unapproved_leave,
}
import ./history { Leave }
import ./standings { Status }

test "part-time work and leave revise what remains, the deadline and the price" {
  jobs = [kura_job("2025-01-01", "2025-01-20"), kura_job("2025-01-21", none, 50)]
  leave = [approved_leave("2025-01-25", "2025-01-27")]
  result = statement("2025-01-31", [degree(), diploma()], jobs, leave)
  expect result.awards[0].served == 24 and result.awards[0].remaining == 76
  expect result.awards[0].deadline == date("2026-01-03") and result.awards[0].price == 7_600
  expect result.awards[1].served == 0 and result.awards[1].deadline == date("2027-01-03")
  expect result.remaining == 126 and result.price == 10_100
}

test "an award is completed on its last day of service, and then owes nothing" {
  jobs = [kura_job("2025-01-01", none)]
  expect statement("2025-04-09", [degree()], jobs).price == 100

  result = statement(each("2025-04-10", "2040-01-01"), [degree()], jobs)
  expect result.awards[0].status == :completed and result.awards[0].served == 100
  expect result.remaining == 0 and result.price == 0
}

test "an award is overdue from the day after its deadline, and later work doesn't lower its price" {
  jobs = [kura_job("2025-12-22", none)]
  expect statement("2025-12-31", [degree()], jobs).awards[0].status == :behind

  result = statement(each("2026-01-01", "2030-01-01"), [degree()], jobs)
  expect result.awards[0].status == :overdue and result.price == 9_000
}

test "accepting a past job can complete an overdue award, and frees later work for the next" {
  jobs = [
    other_job("2025-01-01", "2025-03-31", accepted: "2026-06-01"),
    kura_job("2025-12-01", "2025-12-31"),
  ]

  before = statement("2026-05-31", [degree(), diploma()], jobs)
  expect prices(before) == [6_900, 2_500]

  after = statement("2026-06-01", [degree(), diploma()], jobs)
  expect after.awards[0].status == :completed
  expect prices(after) == [0, 1_450]
}

test "an extension rescues work that was done after the old deadline, and leave adds to it" {
  extension = Variation { agreed: date("2026-06-01"), extra_days: 85 }
  extended = Award { ..degree(), variations: [extension] }
  jobs = [kura_job("2025-12-22", none)]
  leave = [approved_leave("2026-02-01", "2026-02-10")]
  expect statement("2026-05-31", [extended], jobs, leave).remaining == 90

  result = statement("2026-06-01", [extended], jobs, leave)
  expect result.awards[0].deadline == date("2026-04-05") and result.remaining == 5
}

test "cutting an award's service below what's been given passes the rest to the next" {
  cut = Award {
    ..degree(),
    variations: [Variation { agreed: date("2025-01-30"), service_days: 20 }],
  }

  result = statement("2025-01-30", [cut, diploma()], [kura_job("2025-01-01", none)])
  expect result.awards[0].status == :completed
  expect served(result) == [20, 10]
  expect result.price == 2_000
}

test "teaching in place of leave that isn't approved lowers the price, and moves no deadline" {
  jobs = [kura_job("2025-01-01", none)]
  approved = each(none, date("2025-02-01"))
  leave = Leave { ..unapproved_leave("2025-01-11", "2025-01-20"), approved }
  away = statement("2025-01-31", [degree()], jobs, [leave]).awards[0]
  teaching = statement("2025-01-31", [degree()], jobs).awards[0]
  expect away.price == 7_900 and teaching.price == 6_900 and away.deadline == teaching.deadline
}

// Giving up approved leave isn't only more service, as NOTES.md says.
test "teaching part time in place of approved leave uses up the deadline, and can cost more" {
  short = award("Short", 1_000, 10, "2025-01-01", "2025-01-10")
  jobs = [kura_job("2025-01-01", "2025-01-10", 50), kura_job("2025-01-11", none)]
  leave = [approved_leave("2025-01-01", "2025-01-10")]
  expect statement("2025-01-20", [short], jobs, leave).price == 0
  expect statement("2025-01-20", [short], jobs).price == 500
}

test "teaching full time in place of approved leave can leave the dearer award unserved" {
  awards = [
    award("Tohu", 1_000, 10, "2025-01-01", "2025-01-10"),
    award("Rumaki", 5_000, 10, "2025-01-01", "2025-01-20"),
  ]
  jobs = [kura_job("2025-01-01", "2025-01-10"), kura_job("2025-01-21", "2025-01-30")]
  leave = [approved_leave("2025-01-01", "2025-01-10")]
  expect statement("2025-01-31", awards, jobs, leave).price == 1_000
  expect statement("2025-01-31", awards, jobs).price == 5_000
}

test "a graduate with no awards owes nothing" { expect statement("2025-01-01", [], []).price == 0 }

test "a deadline or a total that can't be held is refused" {
  endless = award("Endless", 1, 1, "9999-12-01", "9999-12-31")
  expect statement(
    "9999-12-31",
    [endless],
    [],
    [approved_leave("9999-12-05", "9999-12-05")],
  ) fails Problem.deadline_too_late("Endless")

  huge = Award { ..degree(), amount: Money.units(Int.max_value()) }
  expect statement("2025-01-01", [huge, degree()], []) fails Problem.total_too_large
}

test "a deadline or a total that only just fits is accepted" {
  late = award("Late", 1, 1, "9999-12-01", "9999-12-30")
  result = statement("9999-12-31", [late], [], [approved_leave("9999-12-05", "9999-12-05")])
  expect result.awards[0].deadline == date("9999-12-31")

  huge = Award { ..degree(), amount: Money.units(Int.max_value() - degree().amount.units) }
  expect statement("2025-01-01", [huge, degree()], []).price.units == Int.max_value()
}

test "going part time and taking leave put the finishing date back" {
  full_time = statement("2025-01-01", [degree(), diploma()], [kura_job("2025-01-01", none)])
  expect full_time.awards[0].finishes == date("2025-04-10")
  expect full_time.finishes == date("2025-05-30")

  // 20 days, then 80 more at half speed, and 10 days away.
  jobs = [kura_job("2025-01-01", "2025-01-20"), kura_job("2025-01-21", none, 50)]
  result = statement("2025-01-01", [degree()], jobs, [approved_leave("2025-02-01", "2025-02-10")])
  expect result.awards[0].status == :on_track and result.finishes == date("2025-07-09")
}

test "a completed award keeps the date that it was completed on" {
  result = statement("2030-01-01", [degree()], [kura_job("2025-01-01", none)])
  expect result.awards[0].finishes == date("2025-04-10") and result.finishes == date("2025-04-10")
}

test "finishing on the deadline is on track, and a day later is behind" {
  on_time = statement("2025-01-01", [degree()], [kura_job("2025-09-23", none)]).awards[0]
  expect on_time.status == :on_track and on_time.finishes == date("2025-12-31")

  late = statement("2025-01-01", [degree()], [kura_job("2025-09-24", none)]).awards[0]
  expect late.status == :behind and late.finishes == date("2026-01-01")
}

test "the overall finishing date allows for serving a late award in full before the next" {
  result = statement("2025-01-01", [degree(), diploma()], [kura_job("2025-12-22", none)])
  expect result.awards.map(award => award.status) == [Status.behind, Status.on_track]
  expect result.awards[0].finishes == date("2026-03-31")
  expect result.awards[1].finishes == date("2026-02-19")
  expect result.finishes == date("2026-05-20")
}

test "the overall finishing date can be missing though each award has one" {
  job = kura_job("2025-12-22", "2026-03-31")
  result = statement("2025-01-01", [degree(), diploma()], [job])
  expect result.awards[0].finishes == date("2026-03-31")
  expect result.awards[1].finishes == date("2026-02-19")
  expect result.finishes is none
}

test "there's no finishing date if the recorded jobs fall short" {
  job = each(kura_job("2025-01-01", "2025-04-09"), other_job("2025-01-01", none))
  result = statement("2025-01-01", [degree()], [job])
  expect result.awards[0].status == :behind
  expect result.awards[0].finishes is none and result.finishes is none
}

test "there's no finishing date past the end of the calendar" {
  last = award("Last", 100, 32, "9999-12-01", "9999-12-31")
  expect statement("9999-12-31", [last], [kura_job("9999-01-01", none)]).finishes is none
}
