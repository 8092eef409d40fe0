import ./fixtures { award }

test "the time allowed includes the first day and the deadline" {
  expect award("A", 1000, 10, "2025-03-01", "2025-03-31").terms().days_allowed == 31
  expect award("A", 1000, 1, "2025-03-01", "2025-03-01").terms().days_allowed == 1
}

test "the price is the unserved share of the amount, rounded down" {
  terms = Terms { amount: 1000, service_days: 3, days_allowed: 10 }
  expect terms.price(300) == 1000
  expect terms.price(200) == 666.66
  expect terms.price(1) == 3.33
  expect terms.price(0) == 0
}

test "the largest amount and the longest service don't overflow" {
  terms = Terms { amount: Money.units(Int.max_value()), service_days: 3_652_425, days_allowed: 1 }
  expect terms.price(terms.required()) == terms.amount
}
