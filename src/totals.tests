import ./fixtures { anns, book_of, date, on }

test "money that was handed over stays where it went when its owner moves" {
  events = [
    on("2020-02-01", :withdrawal("S1", 30)),
    on("2021-10-29", :handover("P1", 100, "North")),
    on("2021-11-01", :address_on_file(:within("South"))),
    on("2021-11-02", :automatic_credit("P1", 0.05)),
  ]
  book = book_of([anns("P1", "payroll"), anns("S1", "savings")], events)
  totals = totals_of(review.review(book, date("2022-01-01")))
  expect totals == Totals {
    kept: 70,
    returned: 30,
    to_hand_over: Map.of_pairs([("South", 0.05)]),
    handed_over: Map.of_pairs([("North", 100)]),
  }

  expect totals.sum() == 200.05
}
