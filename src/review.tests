import ./fixtures { ann_and_bos, anns, book_of, by, date, on }

fn statuses(book: Book, today: Str) -> List<Status> {
  review(book, date(today)).map(entry => entry.status)
}

test "a paycheck goes from active to handed over" {
  book = book_of(
    [anns("P1", "payroll")],
    [on("2021-10-29", :handover("P1", 100, "North")), on("2021-06-01", :final_letter("P1"))],
  )
  expect statuses(book, "2020-01-14") == []
  expect statuses(book, "2021-01-14") == [:active]
  expect statuses(book, "2021-01-15") == [:waiting]
  expect statuses(book, "2021-05-31") == [:needs_letter]
  expect statuses(book, "2021-07-30") == [:in_notice]
  expect statuses(book, "2021-07-31") == [:handover]
  expect statuses(book, "2021-10-29") == [:closed]
}

test "a letter about one item is no notice for another, and a late answer still saves its item" {
  book = book_of(
    [anns("P1", "payroll"), anns("P2", "payroll")],
    [on("2021-06-01", :final_letter("P1")), on("2021-10-30", :contact("P1"))],
  )
  expect statuses(book, "2021-10-29") == [:handover, :needs_letter]
  expect statuses(book, "2021-10-30") == [:active, :needs_letter]
}

test "a letter that went out before a new address is no notice, even on the same day" {
  paycheck = [anns("P1", "payroll")]
  letter = on("2021-06-01", :final_letter("P1"))
  move = on("2021-06-01", :address_change(:within("North")))
  later_move = on("2021-06-02", :address_on_file(:within("North")))
  expect statuses(book_of(paycheck, [move, letter]), "2021-10-01") == [:handover]
  expect statuses(book_of(paycheck, [later_move, letter]), "2021-10-01") == [:needs_letter]
  expect statuses(book_of(paycheck, [letter, move]), "2021-10-01") == [:needs_letter]
  expect statuses(book_of(paycheck, [letter, move, letter]), "2021-10-01") == [:handover]
}

test "one owner's new address voids another's letter only if it's interest in the item" {
  items = [ann_and_bos("P1", "payroll"), ann_and_bos("C1", "store_credit")]
  events = [
    on("2021-06-01", :final_letter("P1")),
    on("2021-06-01", :final_letter("C1")),
    by("bo", "2021-06-02", :address_change(:within("North"))),
  ]

  // A short period keeps Ann's letter about the credit within its window.
  var policy = fixtures.example_policy()
  policy.jurisdictions["North"].dormancy["store_credit"] = Dormancy { months: 1 }
  policy.jurisdictions["North"].cutoff = policy.jurisdictions["North"].report_due
  entries = review(fixtures.book_under(policy, items, events), date("2021-10-01"))
  expect entries.map(entry => entry.owed_letters().map(owed => owed.owner).join(" "))
    == ["bo", "ann bo"]
}

test "a letter to an owner who has died is no notice to the survivor" {
  events = [on("2021-01-01", :death), on("2021-06-01", :final_letter("P1"))]
  to_bo = by("bo", "2021-06-01", :final_letter("P1"))
  paycheck = [ann_and_bos("P1", "payroll")]
  expect statuses(book_of(paycheck, events), "2021-10-01") == [:needs_letter]
  expect statuses(book_of(paycheck, events + [to_bo]), "2021-10-01") == [:handover]
}

test "one survivor's letter gets its period, even on a small balance" {
  events = [
    on("2020-01-15", :address_on_file(:within("South"))),
    by("bo", "2022-02-01", :final_letter("P1")),
  ]
  book = book_of([ann_and_bos("P1", "payroll", 10)], events)
  expect statuses(book, each("2022-01-31", "2022-03-03")) == [:handover]
  expect statuses(book, each("2022-02-01", "2022-03-02")) == [:in_notice]
}

test "a move puts each item under the new jurisdiction's rules" {
  items = [anns("V1", "vendor_check"), anns("S1", "savings"), anns("C1", "store_credit")]
  book = book_of(items, [on("2023-07-01", :address_on_file(:within("South")))])
  expect statuses(book, "2023-06-30") == [:needs_letter, :needs_letter, :needs_letter]
  expect statuses(book, "2023-07-01") == [:active, :active, :exempt]
}

test "activity after a death is flagged on items that were open, unless they're exempt or closed" {
  (call_day, next_day) = (date("2022-01-01"), date("2022-01-02"))
  items = [
    Item { ..anns("S1", "savings"), opened_on: call_day, payable_on: next_day },
    Item { ..anns("S2", "savings"), opened_on: next_day, payable_on: next_day },
    anns("S3", "savings", 0),
    anns("C1", "store_credit"),
  ]
  events = [on("2021-01-01", :death), on("2022-01-01", :address_change(:within("South")))]
  entries = review(book_of(items, events), next_day)
  expect entries.map(entry => entry.status) == [:active, :active, :closed, :exempt]
  expect entries.map(entry => entry.has_activity_after_death) == [true, false, false, false]
}

test "a missing period is reported, and never guessed" {
  var policy = fixtures.example_policy()
  _ = policy.jurisdictions["North"].dormancy.swap_remove("payroll")
  var book = Book.new(policy)
  book.add_item(anns("P1", "payroll"))
  expect statuses(book, "2021-01-01") fails Unreviewable { item: "P1", reason: :missing_period(_) }
}

test "the end of the calendar is reported" {
  book = book_of([anns("P1", "payroll")])
  expect statuses(book, "9999-10-31") == [:needs_letter]
  expect statuses(book, "9999-11-01") fails Unreviewable { item: "P1", reason: :outside_calendar }
}

test "the library example in README.md" {
  (policy, sent_on, today) = (fixtures.example_policy(), date("2026-06-01"), date("2026-08-15"))
  (opened_on, payable_on) = (date("2025-03-14"), date("2025-03-14"))
  var book = Book.new(policy)
  book.add_item(Item {
    id: "P1",
    owner: "ann",
    property_type: "payroll",
    amount: 812.40,
    opened_on,
    payable_on,
  })

  book.add_event(Event { date: sent_on, owner: "ann", action: :final_letter("P1") })
  to_report = review(book, today).filter(entry => entry.status is :handover)
  expect to_report.map(entry => entry.item.id) == ["P1"]
}
