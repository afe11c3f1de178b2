#!/bin/sh
# Adds the library to another program, as its users would, and calls it from there.
set -eu

. "$(dirname "$0")/new_caller.sh"

cat > src/main.stet <<'END'
import acme/unclaimed { Book, Event, Item, Policy, explain, letters_of, review, totals_of }
import json
import time { Date }

const policy_json: Str = embed "policy.json"

fn date(text: Str) -> Date { Date.read(text) else panic("each date here is valid") }

fn main() {
  (opened_on, sent_on, today) = (date("2025-03-14"), date("2026-06-01"), date("2026-08-15"))
  var book = Book.new(json.decode_strict<Policy>(policy_json))
  book.add_item(Item {
    id: "P1",
    owner: "ann",
    property_type: "payroll",
    amount: 812.40,
    opened_on,
    payable_on: opened_on,
  })

  book.add_event(Event { date: sent_on, owner: "ann", action: :final_letter("P1") })

  entries = review(book, today)
  for entry in entries { Console.print("{entry.item.id}: {entry.status}") }
  for name, amount in totals_of(entries).to_hand_over { Console.print("{name}: {amount}") }
  for finding in explain(book, "P1", today) { Console.print("letter: {finding.effect}") }
  _ = explain(book, "P2", today) catch e { Console.print("{e}") }

  book.add_item(Item { ..book.items["P1"], id: "J1", joint: ["bo"] })
  book.add_event(Event { date: sent_on, owner: "ann", action: :final_letter("J1") })
  for letter in letters_of(review(book, today)) {
    Console.print("write to {letter.owner} about {letter.item} by {letter.write_by}")
  }

  address = unclaimed.Address.within("North")
  book.add_event(Event { date: opened_on, owner: "ann", action: :address_on_file(address) })
  book.add_event(Event { date: sent_on, owner: "ann", action: :returned_mail(none) })
  book.add_event(Event { date: date("2026-07-15"), owner: "ann", action: :mailing(none) })
  for day in [date("2026-08-14"), today] {
    Console.print("reachable on {day}: {review(book, day)[0].is_reachable}")
  }
}
END

cat > expected <<'END'
P1: handover
North: 812.40
letter: company_action
there's no item P2
write to bo about J1 by 2026-09-01
reachable on 2026-08-14: false
reachable on 2026-08-15: true
END

stet run src/main.stet > output
diff expected output
