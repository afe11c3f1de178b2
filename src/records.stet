// What the company records: the items that it holds, and what happens to them and their owners.
import time { Date }
import ./money { Amount }

pub data Item {
  id: Text,
  owner: Text,
  property_type: Text,
  amount: Amount,  // what it opened with
  opened_on: Date,
  payable_on: Date,  // when the owner could first ask for it, such as a term deposit's maturity
  joint: List<Text> = [],  // its other owners
}

// In the order named.
pub fn Item.owners(self) -> List<Text> {
  claim result == [@owner] + @joint

  var owners: List<Text> = [@owner]
  owners.extend(@joint)
  owners
}

pub fn Item.is_joint(self) -> Bool { not @joint.is_empty() }

internal fn Item.has_owner(self, name: Str) -> Bool {
  @owner == name or @joint.any(other => other == name)
}

// Where an owner lives. A foreign address is in none of the jurisdictions that can take the money.
pub type Address = within(jurisdiction: Text) | foreign

pub data Event { date: Date, owner: Text, action: Action }

pub type Action =
  // What the owner does, or the owner's estate.
  | contact(item: Text?)
  | estate_contact(item: Text?)
  | address_change(Address)
  | deposit(item: Text, amount: Amount)
  | withdrawal(item: Text, amount: Amount)  // which includes cashing a check and using a credit
  // What the company does.
  | mailing(item: Text?)
  | final_letter(item: Text)
  | automatic_credit(item: Text, amount: Amount)
  | automatic_payment(item: Text, amount: Amount)
  | handover(item: Text, amount: Amount, jurisdiction: Text)
  // What the company learns from others.
  | address_on_file(Address)
  | returned_mail(item: Text?)
  | death

// The id of the item that the action names.
pub fn Action.item(self) -> Str? {
  // The claims about money find an item's events by this, so none that moves any may be missed.
  claim if self is :deposit(id, _) | :automatic_credit(id, _) { result == id }
  claim if self is :withdrawal(id, _) | :automatic_payment(id, _) { result == id }
  claim if self is :handover(id, _, _) { result == id }

  match self {
    :contact(item) | :estate_contact(item) | :mailing(item) | :returned_mail(item) => (try item)[..]
    :deposit(item, _) | :withdrawal(item, _) | :final_letter(item) | :handover(item, _, _) => item
    :automatic_credit(item, _) | :automatic_payment(item, _) => item
    :address_change(_) | :address_on_file(_) | :death => none
  }
}

// The owner's new address, if the action gives one.
internal fn Action.address(self) -> Address? {
  if self is :address_change(address) | :address_on_file(address) { address } else { none }
}

internal fn Action.moves_money(self) -> Bool {
  match self {
    :deposit(_, _) | :withdrawal(_, _) | :handover(_, _, _) => true
    :automatic_credit(_, _) | :automatic_payment(_, _) => true
    :contact(_) | :estate_contact(_) | :address_change(_) | :address_on_file(_) => false
    :mailing(_) | :final_letter(_) | :returned_mail(_) | :death => false
  }
}

// What the action adds to its item.
internal fn Action.inflow(self) -> Amount {
  if self is :deposit(_, amount) | :automatic_credit(_, amount) { amount } else { 0 }
}
