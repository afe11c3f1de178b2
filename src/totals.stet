// Adds up a review, so that it can be reconciled with the company's ledger.
import ./balance { Balance }
import ./money { Money }
import ./review { Entry }

// The Maps are by jurisdiction.
pub data Totals {
  kept: Money = 0,  // held, and not listed for handover
  returned: Money = 0,
  to_hand_over: Map<Text, Money> = Map(),
  handed_over: Map<Text, Money> = Map(),
}

// The entries come from one review, whose Book has checked that the sums fit.
pub fn totals_of(entries: [Entry]) -> Totals {
  // Every cent is counted exactly once.
  claim result.kept + result.to_hand_over.values().sum() == entries.sum(entry => entry.balance.held)
  claim result.returned == entries.sum(entry => entry.balance.returned)
  claim result.handed_over.values().sum()
    == entries.sum(entry => entry.balance.handovers.sum(handover => handover.amount))

  // A jurisdiction is due just what's listed for it.
  claim every name: Text {
    (result.to_hand_over.get(name) else 0) == entries.sum(entry => due_to(name, entry))
  }

  // What has been handed over is counted where it went, wherever its owner lives now.
  claim every name: Text {
    (result.handed_over.get(name) else 0) == entries.sum(entry => entry.balance.handed_to(name))
  }

  var totals = Totals {}
  for entry in entries {
    totals.returned += entry.balance.returned
    if entry.status is :handover {
      totals.to_hand_over.get_or_insert(entry.jurisdiction, 0) += entry.balance.held
    } else {
      totals.kept += entry.balance.held
    }

    add_handovers(edit totals.handed_over, entry.balance)
  }

  totals
}

fn add_handovers(edit handed_over: Map<Text, Money>, balance: Balance) {
  claim handed_over.values().sum()
    == (old handed_over).values().sum() + balance.handovers.sum(handover => handover.amount)
  claim every name: Text {
    (handed_over.get(name) else 0) == ((old handed_over).get(name) else 0) + balance.handed_to(name)
  }

  for handover in balance.handovers {
    handed_over.get_or_insert(handover.jurisdiction, 0) += handover.amount
  }
}

pub fn Totals.sum(self) -> Money {
  @kept + @returned + @to_hand_over.values().sum() + @handed_over.values().sum()
}

spec fn due_to(jurisdiction: Str, entry: Entry) -> Money {
  if entry.status is :handover and entry.jurisdiction == jurisdiction {
    entry.balance.held
  } else {
    0
  }
}
