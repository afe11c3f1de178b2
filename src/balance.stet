// Where an item's money is.
import time { Date }
import ./money { Amount, Money }
import ./records { Action, Event, Item }

pub data Handover { jurisdiction: Text, amount: Amount }
pub data Balance { held: Amount, returned: Amount = 0, handovers: List<Handover> = [] }

// An event took more from an item than it held.
pub data Overdrawn { date: Date, held: Amount, taken: Amount }

// Follows the item's money through its own events, which are in order.
pub fn balance_of(item: Item, events: [Event]) -> Balance {
  claim if succeeds { result.accounts_for(item, events) }

  var balance = Balance { held: item.amount }
  for event in events { balance.post(event) }
  balance
}

fn Balance.post(edit self, event: Event) {
  match event.action {
    :deposit(_, amount) | :automatic_credit(_, amount) => @held += amount
    :withdrawal(_, amount) | :automatic_payment(_, amount) => {
      @release(amount, event.date)
      @returned += amount
    }
    :handover(_, amount, jurisdiction) => {
      @release(amount, event.date)
      @handovers.push(Handover { jurisdiction, amount })
    }
    :contact(_) | :estate_contact(_) | :address_change(_) | :address_on_file(_) => {}
    :mailing(_) | :final_letter(_) | :returned_mail(_) | :death => {}
  }
}

fn Balance.release(edit self, amount: Amount, date: Date) {
  if amount > @held { fail Overdrawn { date, held: @held, taken: amount } }
  @held -= amount
}

// Every cent that came in is held, returned or handed over, just as the item's events say.
internal spec fn Balance.accounts_for(self, item: Item, events: [Event]) -> Bool {
  @held + @returned + @handovers.sum(handover => handover.amount)
      == item.amount + events.sum(event => paid_in(event.action))
    and @returned == events.sum(event => paid_back(event.action))
    and every name: Text {
      @handed_to(name) == events.sum(event => paid_over(name, event.action))
    }
}

internal spec fn Balance.handed_to(self, jurisdiction: Str) -> Money {
  @handovers.sum(handover => if handover.jurisdiction == jurisdiction {
    handover.amount
  } else {
    0
  })
}

pub spec fn paid_in(action: Action) -> Money {
  if action is :deposit(_, amount) | :automatic_credit(_, amount) { amount } else { 0 }
}

pub spec fn paid_back(action: Action) -> Money {
  if action is :withdrawal(_, amount) | :automatic_payment(_, amount) { amount } else { 0 }
}

pub spec fn paid_over(jurisdiction: Str, action: Action) -> Money {
  if action is :handover(_, amount, receiver) and receiver == jurisdiction { amount } else { 0 }
}
