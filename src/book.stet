// A company's policy, items and events, checked against each other as they're added.
part proofs/book

import time { Date }
import ./chronology { filter_keeps_order, in_order, put_in_order }
import ./money { Amount }
import ./policy { Kind, Policy }
import ./proofs/filters { filters_swap }
import ./records { Event, Item }

pub type Book {
  pub readonly policy: Policy,
  pub readonly items: Map<Text, Item> = Map(),  // by id
  pub readonly events: List<Event> = [],
  // Where each owner's events are in `events`. Its keys are also the register of known owners, so
  // an owner gets an empty list with their first item, and an empty list mustn't be dropped.
  positions_by_owner: Map<Text, List<Size>> = Map(),
  // All the money that ever came in. As this fits in an Amount, so does any balance or total.
  received: Amount = 0,
}
  // No two items share an id, so no event's money is counted twice.
  claim every id, item in @items { item.id == id }
  // Nor is any left out of a review, or filed under someone who doesn't own its item.
  claim every event in @events {
    if event.action.item() is some(id) {
      @items.get(id) is some(item)
        and (item.owner == event.owner or item.joint.has(event.owner))
        and item.opened_on <= event.date
    }
  }
  // No id or name is blank, so strangers whose names are missing are never taken for one person.
  claim every _, item in @items {
    not item.id.is_blank()
      and not item.owner.is_blank()
      and every name in item.joint { not name.is_blank() }
  }
  // The positions that are kept for an owner are just those of their events.
  claim every name: Text {
    every at in positions_in(@positions_by_owner, name) { @events.get(at)?.owner == name }
  }
  claim every at, event in @events { positions_in(@positions_by_owner, event.owner).has(at) }

pub table Refusal        | message: Str {
  duplicate_item         | "another item has that id"
  unknown_property_type  | "the policy doesn't list that property type"
  payable_before_opening | "the item is payable before it was opened"
  empty_id               | "the item has an empty id"
  empty_name             | "one of the item's owners has an empty name"
  repeated_name          | "one of the item's owners is named twice"
  unknown_owner          | "no item has that owner"
  unknown_item           | "no item has that id"
  wrong_owner            | "the item belongs to another owner"
  before_opening         | "the item wasn't open yet"
  unknown_jurisdiction   | "the policy doesn't list that jurisdiction"
  too_much_money         | "the amounts add up to more than can be counted"
}

pub fn Book.new(take policy: Policy) -> Book { Book { policy } }

pub fn Book.add_item(edit self, item: Item) fails Refusal {
  claim if fails { identical(self, old self) } else { @items.get(item.id) == item }
  claim every id, earlier in old @items { @items.get(id) == earlier }

  if @items.has(item.id) { fail Refusal.duplicate_item }
  if not @policy.property_types.has(item.property_type) { fail Refusal.unknown_property_type }
  if item.payable_on < item.opened_on { fail Refusal.payable_before_opening }
  if item.id.is_blank() { fail Refusal.empty_id }
  check_names(item)
  @receive(item.amount)

  // This registers the owners, so that `add_event` accepts their events.
  _ = @positions_by_owner.get_or_insert(item.owner, [])
  for name in item.joint { _ = @positions_by_owner.get_or_insert(name, []) }
  @items[item.id] = item
}

// Events may be added in any order of dates, once their owner's items have been. Those of one day
// are taken to have happened in the order that they're added.
pub fn Book.add_event(edit self, event: Event) fails Refusal {
  claim if fails { identical(self, old self) } else { @events == old @events + [event] }

  // A misspelled name would lose a contact or an address, and so misdirect someone's money.
  if not @positions_by_owner.has(event.owner) { fail Refusal.unknown_owner }
  if event.action.item() is some(id) {
    item = @items.get(id) else fail Refusal.unknown_item
    if not item.has_owner(event.owner) { fail Refusal.wrong_owner }
    if event.date < item.opened_on { fail Refusal.before_opening }
  }

  if event.action.address() is some(:within(name)) { @check_jurisdiction(name) }
  if event.action is :handover(_, _, name) { @check_jurisdiction(name) }
  @receive(event.action.inflow())
  @positions_by_owner[event.owner].push(@events.size)
  @events.push(event)
}

// What had happened by the end of that day, in order.
internal fn Book.events_through(self, today: Date) -> List<Event> {
  claim result == in_order(@events.filter(event => event.date <= today))

  var past = @events.filter(event => event.date <= today)
  put_in_order(edit past)
  past
}

// The same for just these owners, without reading anyone else's events.
internal fn Book.events_of(self, owners: [Text], today: Date) -> List<Event> {
  claim result == in_order(@events.filter(event => event.date <= today))
    .filter(event => owners.has(event.owner))

  positions = @positions_of(owners)
  var past = positions.map(at => @events[at])
  proof picking_is_filtering(@events, positions, event => owners.has(event.owner))
  prove past == @events.filter(event => owners.has(event.owner))

  past.retain(event => event.date <= today)
  put_in_order(edit past)
  proof narrowing_keeps_order(@events, event => owners.has(event.owner), today)
  past
}

// They rise, so that one day's events stay in the order given, whoever's they are.
fn Book.positions_of(self, owners: [Text]) -> List<Size> {
  claim result.strictly_sorted((a, b) => a < b)
  claim every at in result { at < @events.size and owners.has(@events[at].owner) }
  claim every at, event in @events { not owners.has(event.owner) or result.has(at) }

  var positions = List<Size>()
  for name in owners {
    invariant every at in positions { at < @events.size and owners.has(@events[at].owner) }

    positions.extend(@positions_by_owner.get(name) else [])
  }

  positions.sort()
  positions.dedup()
  positions
}

internal fn Book.kind_of(self, item_id: Str) -> Kind {
  @policy.property_types[@items[item_id].property_type]
}

fn check_names(item: Item) {
  if item.owner.is_blank() or item.joint.any(name => name.is_blank()) { fail Refusal.empty_name }
  if item.is_joint() and Set.of(item.owners()).size <= item.joint.size {
    fail Refusal.repeated_name
  }
}

fn Book.check_jurisdiction(self, name: Str) {
  if not @policy.jurisdictions.has(name) { fail Refusal.unknown_jurisdiction }
}

fn Book.receive(edit self, amount: Amount) {
  @received = @received.checked_add(amount) else fail Refusal.too_much_money
}
