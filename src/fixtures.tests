// Values that several modules' tests share.
import json
import time { Date }
import ./book { Book }
import ./money { Amount }
import ./policy { Jurisdiction, Policy }
import ./records { Action, Event, Item }

pub const policy_json: Str = embed "../example/policy.json"

pub fn date(text: Str) -> Date { Date.read(text) else panic("a test's date is valid") }

pub fn shift(start: Date, days: Int) -> Date {
  start.plus_days(days) else panic("a test's dates are recent")
}

pub fn example_policy() -> Policy { json.decode_strict<Policy>(policy_json) }
pub fn north() -> Jurisdiction { example_policy().jurisdictions["North"] }
pub fn south() -> Jurisdiction { example_policy().jurisdictions["South"] }

// An item of Ann's that has been payable since 2020-01-15.
pub fn anns(id: Str, property_type: Str, amount: Amount = 100) -> Item {
  opened_on = date("2020-01-15")
  Item { id, owner: "ann", property_type, amount, opened_on, payable_on: opened_on }
}

// The same, held jointly with Bo.
pub fn ann_and_bos(id: Str, property_type: Str, amount: Amount = 100) -> Item {
  Item { ..anns(id, property_type, amount), joint: ["bo"] }
}

// An event of Ann's.
pub fn on(day: Str, action: Action) -> Event { Event { date: date(day), owner: "ann", action } }

pub fn by(owner: Str, day: Str, action: Action) -> Event { Event { ..on(day, action), owner } }

pub fn book_of(items: [Item], events: [Event] = []) -> Book {
  book_under(example_policy(), items, events)
}

pub fn book_under(policy: Policy, items: [Item], events: [Event]) -> Book {
  var book = Book.new(policy)
  for item in items { book.add_item(item) }
  for event in events { book.add_event(event) }
  book
}
