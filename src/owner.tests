import ./fixtures { anns, book_of, date, on }
import ./item_owners { jurisdiction_of }
import ./records { Action }

const today = date("2022-01-01")

fn two_of_each_kind() -> Book {
  book_of([
    anns("P1", "payroll"),
    anns("P2", "payroll"),
    anns("S1", "savings"),
    anns("S2", "savings"),
    anns("C1", "store_credit"),
    anns("C2", "store_credit"),
  ])
}

fn ann_after(events: [Event]) -> Owner { Owner.of(two_of_each_kind(), events) }

// The ids of the items that these events refresh.
fn refreshed_by(events: [Event]) -> Text {
  book = two_of_each_kind()
  ann = Owner.of(book, events)
  ids = book.items.keys()
  ids.filter(id => ann.interest.last_shown(id, book.kind_of(id)) is not none).join(" ")
}

fn refreshed_by_one(action: Action) -> Text { refreshed_by([on("2021-01-01", action)]) }

test refreshed_by_one {
  :contact(none)              => "S1 S2 C1 C2"
  :address_change(:foreign)   => "S1 S2 C1 C2"
  :contact("P1")              => "P1"
  :withdrawal("P2", 100)      => "P2"
  :deposit("S2", 1)           => "S1 S2"
  :withdrawal("C1", 1)        => "C1 C2"
  :mailing("S1")              => ""
  :final_letter("S1")         => ""
  :automatic_credit("S1", 1)  => ""
  :automatic_payment("S1", 1) => ""
  :handover("S1", 1, "North") => ""
  :address_on_file(:foreign)  => ""
  :returned_mail("P1")        => ""
  :death                      => ""
}

test "after the day of a death, only the estate can show interest" {
  death = on("2021-01-01", :death)
  expect refreshed_by([death, on("2021-01-01", :contact("P1"))]) == "P1"
  expect refreshed_by([death, on("2021-01-02", :withdrawal("S1", 1))]) == ""
  expect refreshed_by([death, on("2021-02-01", :death), on("2021-02-01", :contact("P1"))]) == ""
  expect refreshed_by([death, on("2021-01-02", :estate_contact("P1"))]) == "P1"
}

fn jurisdiction_after(events: [Event]) -> Text {
  ann = ann_after(events)
  jurisdiction_of([ann.as_item_owner("ann", anns("S1", "savings"), :deposit, today)], "Home")
}

test "money goes to the last known address, and failing that to the company's home" {
  in_north = on("2021-01-01", :address_on_file(:within("North")))
  in_south = on("2021-02-01", :address_change(:within("South")))
  bounce = on("2021-03-01", :returned_mail(none))
  abroad = on("2021-03-01", :address_change(:foreign))
  expect jurisdiction_after([in_north, in_south]) == "South"
  expect jurisdiction_after([in_south, bounce]) == "South"
  expect jurisdiction_after([in_south, abroad]) == "Home"
  expect jurisdiction_after([]) == "Home"
}

test "returned mail spoils an address until there's a new one" {
  address = on("2021-01-01", :address_on_file(:within("North")))
  bounce = on("2021-03-01", :returned_mail(none))
  forwarding = on("2021-03-01", :address_on_file(:within("North")))
  expect not ann_after([]).is_reachable(today)
  expect ann_after([address]).is_reachable(today)
  expect not ann_after([address, bounce]).is_reachable(today)
  expect ann_after([address, forwarding, bounce]).is_reachable(today)
}

// Ann has an address, and then these events.
fn is_reachable_on(day: Str, events: [Event]) -> Bool {
  ann_after([on("2021-01-01", :address_on_file(:foreign))] + events).is_reachable(date(day))
}

test "the first mailing after a return shows a slip, from its 31st day" {
  events = [
    on("2021-11-01", :returned_mail("P1")),
    on("2021-11-02", :mailing("S1")),
    on("2021-12-01", :mailing(none)),
  ]
  expect not is_reachable_on("2021-12-02", events)
  expect is_reachable_on("2021-12-03", events)
}

test "a mailing on the day of a return shows nothing, whichever is given first" {
  (bounce, mailing) = (on("2021-03-01", :returned_mail(none)), on("2021-03-01", :mailing(none)))
  events = each([bounce, mailing], [mailing, bounce])
  expect not is_reachable_on("2022-01-01", events)
  expect is_reachable_on("2022-01-01", events + [on("2021-03-02", :mailing(none))])
}

test "a slip is shown even after a death, and at the end of the calendar" {
  bounce = on("2021-03-01", :returned_mail(none))
  death = on("2021-03-02", :death)
  expect is_reachable_on("2022-01-01", [bounce, death, on("2021-03-03", :mailing(none))])
  expect is_reachable_on("9999-12-31", [bounce, on("9999-11-30", :mailing(none))])
  expect not is_reachable_on("9999-12-31", [bounce, on("9999-12-31", :mailing(none))])
}
