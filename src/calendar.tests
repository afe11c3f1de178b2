import ./fixtures { date }

test "an annual day comes this year, unless it has passed" {
  june_30 = AnnualDay { month: 6, day: 30 }
  expect june_30.first_on_or_after(date("2026-06-30")) == date("2026-06-30")
  expect june_30.first_on_or_after(date("2026-07-01")) == date("2027-06-30")
  expect june_30.first_on_or_after(date("9999-07-01")) fails OutsideCalendar {}
}

test "02-29 is the end of February in every year" {
  end = AnnualDay { month: 2, day: 29 }
  expect AnnualDay.read("02-29") == end
  expect end.first_on_or_after(date("2027-01-01")) == date("2027-02-28")
  expect end.first_on_or_after(date("2027-03-01")) == date("2028-02-29")
}

test "a day that no year has isn't read" {
  expect AnnualDay.read(each("02-30", "13-01", "6-30", "2026-06-30", "")) is none
}
