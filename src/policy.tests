import ./fixtures { date, north, policy_json, south }

test "a report takes what's dormant by its cutoff" {
  expect north().first_report_for(date("2026-06-30")) == date("2026-10-31")
  expect north().first_report_for(date("2026-07-01")) == date("2027-10-31")
}

test "a report may be due in the year after its cutoff" {
  expect south().first_report_for(date("2026-01-01")) == date("2027-03-01")
  expect south().first_report_for(date("2026-12-31")) == date("2027-03-01")
}

test "a report is the next one through the day that it's due" {
  expect north().next_report(date("2026-10-31")) == date("2026-10-31")
  expect north().next_report(date("2026-11-01")) == date("2027-10-31")
}

test "a policy that makes no sense is refused" {
  (good, bad) = each(
    (`"home": "North"`, `"home": "West"`),
    (`"days": 60`, `"days": 181`),
    (`"days": 60`, `"days": -1`),
    (`"months": 12`, `"months": 0`),
    (`50.00`, `-50.00`),
    (`["store_credit"]`, `["savings"]`),
    (`waived_below`, `waived_under`),
  )
  expect json.decode_strict<Policy>(policy_json.replace(good, bad)) fails json.Error { .. }
}
