import ./fixtures { anns, book_of, date, on }

test "the same events refresh one item and not another" {
  events = [
    on("2019-01-01", :contact(none)),
    on("2021-01-01", :deposit("S1", 5)),
    on("2022-01-01", :contact("P1")),
    on("2030-01-01", :death),
  ]
  book = book_of([anns("P1", "payroll"), anns("S1", "savings"), anns("S2", "savings")], events)
  expect explain(book, "S2", date("2025-01-01")).map(finding => finding.effect)
    == [:interest_elsewhere, :refreshes, :interest_elsewhere]
  expect explain(book, "P1", date("2025-01-01")).map(finding => finding.effect)
    == [:interest_elsewhere, :interest_elsewhere, :refreshes]
}

test "interest counts on the day that an item is opened, and only if it's the owner's" {
  items = [anns("S1", "savings"), records.Item { ..anns("S2", "savings"), owner: "bo" }]
  call = on("2020-01-15", :contact(none))
  book = book_of(items, [Event { ..call, owner: "bo" }, call])
  expect explain(book, "S1", date("2020-01-15")) == [Finding { event: call, effect: :refreshes }]
}
