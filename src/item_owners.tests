import ./fixtures { date }

fn living(name: Str, address: Address? = none) -> ItemOwner {
  ItemOwner {
    name,
    address,
    is_reachable: address is not none,
    mail_returned_on: [],
    died_on: none,
    last_interest: none,
    has_activity_after_death: false,
  }
}

fn dead(name: Str, day: Str, address: Address? = none) -> ItemOwner {
  ItemOwner { ..living(name, address), died_on: date(day) }
}

fn survivor_names(owners: [ItemOwner]) -> Text {
  survivors_of(owners).map(owner => owner.name).join(" ")
}

test "the survivors are the living, or else all who died on the last day" {
  (ann, bo, cy) = (dead("ann", "2024-02-02"), dead("bo", "2024-02-01"), dead("cy", "2024-02-02"))
  expect survivor_names([living("dee"), ann, living("eli")]) == "dee eli"
  expect survivor_names([ann, bo]) == "ann"
  expect survivor_names([ann, bo, cy]) == "ann cy"
  expect survivor_names([bo]) == "bo"
}

test "an item follows the first address, of a survivor if any has one" {
  (north, south) = (Address.within("North"), Address.within("South"))
  expect jurisdiction_of([living("ann", south), living("bo", north)], "Home") == "South"
  expect jurisdiction_of([living("ann"), living("bo", north)], "Home") == "North"
  expect jurisdiction_of([dead("ann", "2024-02-01", south), living("bo", north)], "Home") == "North"
  expect jurisdiction_of([dead("ann", "2024-02-01", south), living("bo")], "Home") == "South"
  expect jurisdiction_of([living("ann", :foreign), living("bo", north)], "Home") == "Home"
  expect jurisdiction_of([living("ann"), living("bo")], "Home") == "Home"
}
