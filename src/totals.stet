// Adds up a review, so that it can be reconciled with the company's ledger.
part proofs/totals

import time { Date }
import ./balance { Balance, paid_back, paid_in, paid_over }
import ./book { Book }
import ./money { Money }
import ./records { Event, Item }
import ./review { Entry, review }

// The Maps are by jurisdiction.
pub data Totals {
  kept: Money = 0,  // held, and not listed for handover
  returned: Money = 0,
  to_hand_over: Map<Text, Money> = Map(),
  handed_over: Map<Text, Money> = Map(),
}

// The entries come from one review, whose Book has checked that the sums fit.
pub fn totals_of(entries: [Entry]) -> Totals {
  // Every cent is counted exactly once.
  claim result.kept + result.to_hand_over.values().sum() == entries.sum(entry => entry.balance.held)
  claim result.returned == entries.sum(entry => entry.balance.returned)
  claim result.handed_over.values().sum()
    == entries.sum(entry => entry.balance.handovers.sum(handover => handover.amount))

  // A jurisdiction is due just what's listed for it.
  claim every name: Text {
    (result.to_hand_over.get(name) else 0) == entries.sum(entry => due_to(name, entry))
  }

  // What has been handed over is counted where it went, wherever its owner lives now.
  claim every name: Text {
    (result.handed_over.get(name) else 0) == entries.sum(entry => entry.balance.handed_to(name))
  }

  var totals = Totals {}
  for entry in entries {
    totals.returned += entry.balance.returned
    if entry.status is :handover {
      totals.to_hand_over.get_or_insert(entry.jurisdiction, 0) += entry.balance.held
    } else {
      totals.kept += entry.balance.held
    }

    add_handovers(edit totals.handed_over, entry.balance)
  }

  totals
}

// The totals of a review reconcile with the book itself. A jurisdiction is shown as having received
// just what the book says was handed over to it, and no cent is lost or made up on the way.
pub proof fn totals_match_the_book(book: Book, today: Date, name: Text) {
  spec past = book.events.filter(event => event.date <= today)
  spec opened = book.items.values().filter(item => item.opened_on <= today)
  claim if review(book, today) returns entries and totals_of(entries) returns totals {
    (totals.handed_over.get(name) else 0) == past.sum(event => paid_over(name, event.action))
      and totals.returned == past.sum(event => paid_back(event.action))
      and totals.kept
          + totals.to_hand_over.values().sum()
          + totals.returned
          + totals.handed_over.values().sum()
        == opened.sum(item => item.amount) + past.sum(event => paid_in(event.action))
  }

  if review(book, today) returns entries { entries_match_the_book(entries, book, today, name) }
}

fn add_handovers(edit handed_over: Map<Text, Money>, balance: Balance) {
  claim handed_over.values().sum()
    == (old handed_over).values().sum() + balance.handovers.sum(handover => handover.amount)
  claim every name: Text {
    (handed_over.get(name) else 0) == ((old handed_over).get(name) else 0) + balance.handed_to(name)
  }

  for handover in balance.handovers {
    handed_over.get_or_insert(handover.jurisdiction, 0) += handover.amount
  }
}

pub fn Totals.sum(self) -> Money {
  @kept + @returned + @to_hand_over.values().sum() + @handed_over.values().sum()
}

spec fn due_to(jurisdiction: Str, entry: Entry) -> Money {
  if entry.status is :handover and entry.jurisdiction == jurisdiction {
    entry.balance.held
  } else {
    0
  }
}
