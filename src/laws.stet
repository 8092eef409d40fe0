// The rules that compare two statements, or that cover a whole history. Nothing here runs. A rule
// about one call is claimed on its function, as those about a statement's figures are on `assess`.
part laws/teaching      // A day's work counts once across the awards.
part laws/jobs          // What each job shows as earned.
part laws/listing       // Which awards a statement lists, and where.
part laws/updates       // What a later statement keeps, and which edits count as updates.
part laws/money         // Where each cent that's paid goes, on open and closed awards.
part laws/more_service  // More service never raises a price, and what counts as more.
part laws/forecasts     // The forecast comes true if nothing more is decided or paid.

// The lemmas that those are proved from.
part proofs/adding_up
part proofs/coming_true
part proofs/extending
part proofs/later_statements
part proofs/leaving_out
part proofs/money
part proofs/new_awards
part proofs/repaying
part proofs/same_approvals
part proofs/staying_ahead

import time { Date, DayNumber }
import ./accounts {
  Account, Buyout, Period, after_day, after_days, after_allotting, credit_only_grows, due_after,
  is_repaid_within, only_repayments_change_what_is_due, has_awards, has_used, is_nested, need,
  nothing_is_served_late, only_needed_credit_is_used, wanted,
}
import ./awards { Award, bought_with, made_after, made_by }
import ./deadlines { Absences, calendar_end, calendar_start, days_used, more_days_use_more }
import ./decisions {
  divides, has_days_of, has_repayments_of, has_terms, is_decision_day, is_in_time, is_quiet,
  periods_to, service_on, terms_change_only_by_decisions,
}
import ./earnings { days_earn_a_day_at_most, earned_by, earned_by_job, earnings_to }
import ./finishes { as_agreed, has_right_finish }
import ./forecast {
  is_covered_by, outlook, outlook_is_nested, covered_stays_covered, stays_open_longer,
}
import ./graduates { Graduate }
import ./history { History, Job, Leave }
import ./ledger { repaid_by, same_repayments_make_same_ledger }
import ./obligations { Obligation, ledger_on, revise }
import ./standings { Standing, balances, has_right_status, reports }
import ./statements { assess, revise_all, served_on }
