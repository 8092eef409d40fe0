import ./fixtures { date, repayment }

test "the total takes repayments in any order, each from its own day, up to the last" {
  repayments = [
    repayment("2025-03-01", 4),
    repayment("2025-01-01", 1),
    repayment("2025-03-02", 8),
    repayment("2025-01-01", 2),
  ]
  ledger = Ledger(repayments, date("2025-03-01").day_number())
  (on, total) = each(
    ("2024-12-31", 0),
    ("2025-01-01", 3),
    ("2025-02-28", 3),
    ("2025-03-01", 7),
    ("2025-03-02", 7),
  )
  expect ledger.total_by(date(on).day_number()).units == total * 100
  expect ledger.total() == 7
}

test "with no repayments the total is 0" {
  expect Ledger([], 0).total_by(0) == 0 and Ledger([], 0).total() == 0
}
