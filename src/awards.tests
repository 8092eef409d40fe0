import ./fixtures { award, date }

fn terms_with(variations: [Variation], today: Str = "2027-01-01") -> Terms {
  Award { ..award("A", 1000, 10, "2025-03-01", "2025-03-31"), variations }.terms_on(date(today))
}

test "the time allowed includes the first day and the deadline" {
  expect terms_with([]).days_allowed == 31
  expect award("A", 1000, 1, "2025-03-01", "2025-03-01").terms_on(date("2027-01-01")).days_allowed
    == 1
}

test "a variation changes only what it names, from the day that it's agreed" {
  variation = Variation { agreed: date("2025-06-01"), service_days: 8 }
  expect terms_with([variation], today: "2025-05-31") == terms_with([])
  expect terms_with([variation], today: "2025-06-01")
    == Terms { amount: 1000, service_days: 8, days_allowed: 31 }
}

test "the latest variation wins wherever it's listed, and extensions add up" {
  july = Variation { agreed: date("2025-07-01"), amount: 700, extra_days: 5 }
  june = Variation { agreed: date("2025-06-01"), amount: 600, service_days: 6, extra_days: 10 }
  expect terms_with(each([july, june], [june, july]))
    == Terms { amount: 700, service_days: 6, days_allowed: 46 }
}

test "of two variations on one date, the one that's listed last wins" {
  first = Variation { agreed: date("2025-06-01"), amount: 700 }
  expect terms_with([first, Variation { ..first, amount: 600 }]).amount == 600
}

test "a later variation that doesn't name the amount leaves the last one that did in force" {
  june = Variation { agreed: date("2025-06-01"), amount: 600 }
  july = Variation { agreed: date("2025-07-01"), service_days: 6 }
  unagreed = Variation { agreed: date("2027-01-02"), amount: 1, service_days: 1 }
  expect terms_with(each([june, july, unagreed], [unagreed, july, june]))
    == Terms { amount: 600, service_days: 6, days_allowed: 31 }
}

test "the price is the unserved share of the amount, rounded down" {
  terms = Terms { amount: 1000, service_days: 3, days_allowed: 10 }
  expect terms.price(300) == 1000
  expect terms.price(200) == 666.66
  expect terms.price(1) == 3.33
  expect terms.price(0) == 0
}

test "the largest amount and the longest service don't overflow" {
  terms = Terms { amount: Money.units(Int.max_value()), service_days: 3_652_425, days_allowed: 1 }
  expect terms.price(terms.required()) == terms.amount
}

test "a repayment buys the most service whose rounded-down price it covers" {
  terms = Terms { amount: 1000, service_days: 3, days_allowed: 10 }
  expect terms.buys(3.32) == 0
  expect terms.buys(666.65) == 199
  expect terms.buys(666.66) == 200
  expect terms.buys(each(1000, 5000)) == 300
}

test "with nothing repaid, not even service that costs nothing is bought" {
  terms = Terms { amount: each(0, 0.01), service_days: 3, days_allowed: 10 }
  expect terms.price(1) == 0 and terms.buys(0) == 0 and terms.buys(0.01) == 300
}

test "what's bought is covered, and a hundredth of a day more isn't" (terms: Terms, repaid: Money) {
  bought = terms.buys(repaid)
  expect terms.price(bought) <= repaid
  expect repaid == 0 or bought == terms.required() or terms.price(bought + 1) > repaid
}
