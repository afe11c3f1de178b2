#!/bin/sh
# Explains every item of a large book through the library, as a caller would for an auditor. That
# takes about a second, and would take hours if each call read the whole book.
set -eu

. "$(dirname "$0")/new_caller.sh"

cat > src/main.stet <<'END'
import acme/unclaimed { Book, Event, Finding, Item, Policy, explain, review }
import json
import time { Date }

const policy_json: Str = embed "policy.json"
const item_count = 100_000

fn date(text: Str) -> Date { Date.read(text) else panic("each date here is valid") }

fn mailing(number: Int, year: Int) -> Event {
  Event { date: date("{year}-06-01"), owner: "owner {number}", action: :mailing("S{number}") }
}

fn main() {
  (opened_on, today) = (date("2015-01-01"), date("2026-08-15"))
  var book = Book.new(json.decode_strict<Policy>(policy_json))
  for number in 0..item_count {
    book.add_item(Item {
      id: "S{number}",
      owner: "owner {number}",
      property_type: "savings",
      amount: 900,
      opened_on,
      payable_on: opened_on,
    })
  }

  for year in reverse 2020..2025 {
    for number in 0..item_count { book.add_event(mailing(number, year)) }
  }

  var right = 0
  for number, entry in review(book, today) {
    expected = List.filled_by(5, at => {
      Finding { event: mailing(number, 2020 + at), effect: :company_action }
    })

    if explain(book, entry.item.id, today) == expected { right += 1 }
  }

  Console.print("{right}")
}
END

stet build
timeout 60 tmp/main > output
test "$(cat output)" = 100000
