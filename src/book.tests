import ./fixtures { ann_and_bos, anns, by, date, example_policy, on }

fn two_owners() -> Book {
  var book = Book.new(example_policy())
  book.add_item(anns("S1", "savings"))
  book.add_item(Item { ..anns("S2", "savings"), owner: "bo" })
  book
}

test "an item that doesn't fit the book is refused" {
  var book = two_owners()
  expect book.add_item(anns("S1", "payroll")) fails :duplicate_item
  expect book.add_item(anns("G1", "gold")) fails :unknown_property_type
  early = Item { ..anns("S3", "savings"), payable_on: date("2020-01-14") }
  expect book.add_item(early) fails :payable_before_opening
}

test "an event that doesn't fit the book is refused" {
  var book = two_owners()
  day = "2020-01-15"
  expect book.add_event(Event { ..on(day, :death), owner: "anne" }) fails :unknown_owner
  expect book.add_event(on(day, :contact("S9"))) fails :unknown_item
  expect book.add_event(on(day, :withdrawal("S2", 1))) fails :wrong_owner
  expect book.add_event(on("2020-01-14", :final_letter("S1"))) fails :before_opening
  expect book.add_event(on(day, :address_change(:within("West")))) fails :unknown_jurisdiction
  expect book.add_event(on(day, :handover("S1", 1, "West"))) fails :unknown_jurisdiction
  expect book.add_event(on(day, :contact("S1"))) succeeds
}

test "a joint item with an empty or repeated name is refused, and adds no owner" {
  var book = two_owners()
  item = anns("J1", "savings")
  expect book.add_item(Item { ..item, joint: ["cy", ""] }) fails :empty_name
  expect book.add_item(Item { ..item, owner: "", joint: ["cy"] }) fails :empty_name
  expect book.add_item(Item { ..item, joint: ["cy", each("ann", "cy")] }) fails :repeated_name
  expect book.add_event(by("cy", "2021-01-01", :death)) fails :unknown_owner
}

test "items with no owner's name are refused, and so aren't taken for one person's" {
  var book = two_owners()
  for id in ["A", "B"] {
    expect book.add_item(Item { ..anns(id, "savings"), owner: "" }) fails :empty_name
  }

  expect book.add_event(by("", "2021-01-01", :returned_mail("A"))) fails :unknown_owner
  expect book.items.keys() == ["S1", "S2"]
}

test "an id or a name of only spaces is refused, and leaves the book as it was" {
  var book = two_owners()
  blank: Text = each("", " ", "   ", "\t", "\u{a0}")
  item = Item { ..anns("S3", "savings"), joint: each<List<Text>>([], ["cy"]) }
  expect book.add_item(Item { ..item, id: blank }) fails :empty_id
  expect book.add_item(Item { ..item, owner: blank }) fails :empty_name
  expect book.add_item(Item { ..item, joint: item.joint + [blank] }) fails :empty_name
  expect book == two_owners()
  expect book.add_item(Item { ..item, id: " S 3 ", owner: " mary lou " }) succeeds
}

test "an event about a joint item may be under any of its owners, and nobody else" {
  var book = two_owners()
  book.add_item(Item { ..anns("J1", "savings"), joint: ["cy", "dee"] })
  day = "2021-01-01"
  expect book.add_event(by(each("ann", "cy", "dee"), day, :deposit("J1", 1))) succeeds
  expect book.add_event(by("bo", day, :deposit("J1", 1))) fails :wrong_owner
  expect book.add_event(by("cy", day, :deposit("S1", 1))) fails :wrong_owner
}

test "money that couldn't be totaled is refused as it comes in" {
  var book = two_owners()
  book.add_item(anns("S3", "savings", 92_233_720_368_547_558.07))
  expect book.add_item(anns("S4", "savings", 0.01)) fails :too_much_money
  expect book.add_event(on("2021-01-01", :deposit("S1", 0.01))) fails :too_much_money
}

test "events happen by date, and one day's in the order given" {
  north = on("2021-02-01", :address_on_file(:within("North")))
  south = on("2021-02-01", :address_on_file(:within("South")))
  call = on("2021-01-31", :contact(none))
  var book = two_owners()
  for event in [south, on("2021-02-02", :death), north, call] { book.add_event(event) }
  expect book.events_through(date("2021-02-01")) == [call, south, north]
}
