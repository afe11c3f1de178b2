import ./fixtures { ann_and_bos, anns, book_of, by, date, on }

test "the same events refresh one item and not another" {
  events = [
    on("2019-01-01", :contact(none)),
    on("2021-01-01", :deposit("S1", 5)),
    on("2022-01-01", :contact("P1")),
    on("2030-01-01", :death),
  ]
  book = book_of([anns("P1", "payroll"), anns("S1", "savings"), anns("S2", "savings")], events)
  expect explain(book, "S2", date("2025-01-01")).map(finding => finding.effect)
    == [:interest_elsewhere, :refreshes, :interest_elsewhere]
  expect explain(book, "P1", date("2025-01-01")).map(finding => finding.effect)
    == [:interest_elsewhere, :interest_elsewhere, :refreshes]
}

test "interest counts on the day that an item is opened, and only if it's the owner's" {
  items = [anns("S1", "savings"), records.Item { ..anns("S2", "savings"), owner: "bo" }]
  call = on("2020-01-15", :contact(none))
  book = book_of(items, [Event { ..call, owner: "bo" }, call])
  expect explain(book, "S1", date("2020-01-15")) == [Finding { event: call, effect: :refreshes }]
}

test "joint owners' events are merged by date, and one day's stay in the order given" {
  events = [
    by("bo", "2022-01-01", :mailing(none)),
    on("2022-01-01", :contact(none)),
    by("bo", "2022-01-01", :contact(none)),
    on("2021-01-01", :mailing(none)),
    by("bo", "2022-01-02", :death),
  ]
  book = book_of([ann_and_bos("S1", "savings")], events)
  expect explain(book, "S1", date("2022-01-01")).map(finding => finding.event)
    == [events[3], events[0], events[1], events[2]]
}

// Each item has its own owners, with one event each. If a call's work grew with the rest of the
// book, this would run far past a test's time limit.
test "explaining an item costs only what its own owners' events do" {
  (joint_count, day, is_still_filling) =
    (each(0, 2), each("2021-01-01", "2031-01-01"), each(false, true))
  today = date("2030-01-01")
  template = anns("", "savings")
  items = List.filled_by(50_000, number => Item {
    ..template,
    id: "S{number}",
    owner: "owner {number}",
    joint: List.filled_by(joint_count, other => "partner {other} of {number}"),
  })

  call = on(day, :contact(none))
  var book = book_of(items), found = 0
  for item in items {
    for owner in item.owners() { book.add_event(Event { ..call, owner }) }
    if is_still_filling { found += explain(book, item.id, today).size }
  }

  if not is_still_filling {
    found = items.sum(item => explain(book, item.id, today).size)
  }

  expect found == if call.date <= today { book.events.size } else { 0 }
}
