import ./fixtures { date, north }

fn status_on(today: Str, notice: Notice, dormant_on: Str = "2025-08-01") -> Status {
  clock = DormancyClock { started_on: date("2022-08-01"), dormant_on: date(dormant_on) }
  timeline = Timeline { clock, report_due: date("2026-10-31"), notice }
  timeline.status(date(today), north().next_report(date(today)))
}

test "an item needs its letter from the window's opening, however late it gets" {
  unsent = Notice.unsent(date("2026-05-04"), date("2026-09-01"))
  expect status_on("2025-07-31", unsent) == :active
  expect status_on(each("2025-08-01", "2026-05-03"), unsent) == :waiting
  expect status_on(each("2026-05-04", "2040-01-01"), unsent) == :needs_letter
}

test "an item is listed once its notice has run and it's dormant" {
  sent = Notice.sent(date("2026-05-04"), date("2026-06-03"))
  expect status_on("2026-06-02", sent) == :in_notice
  expect status_on(each("2026-06-03", "2040-01-01"), sent) == :handover
  expect status_on("2026-06-29", sent, dormant_on: "2026-06-30") == :waiting
  expect status_on("2026-06-30", sent, dormant_on: "2026-06-30") == :handover
}

test "an item that missed a cutoff stays out of that report" {
  expect status_on("2025-10-31", :waived(:small_balance)) == :waiting
  expect status_on("2025-11-01", :waived(:small_balance)) == :handover
}
