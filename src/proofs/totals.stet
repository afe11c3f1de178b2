// Why adding up item by item is the same as adding up event by event.
part of totals

proof fn entries_match_the_book(entries: [Entry], book: Book, today: Date, name: Text) {
  spec past = book.events.filter(event => event.date <= today)
  spec opened = book.items.values().filter(item => item.opened_on <= today)

  require entries.map(entry => entry.item) == opened
  require every entry in entries {
    entry.balance.accounts_for(entry.item, naming(entry.item, past))
  }

  claim entries.sum(entry => entry.balance.handed_to(name))
    == past.sum(event => paid_over(name, event.action))
  claim entries.sum(entry => entry.balance.returned) == past.sum(event => paid_back(event.action))
  claim all_money_in(entries)
    == opened.sum(item => item.amount) + past.sum(event => paid_in(event.action))

  each_event_has_one_item(book, today)
  sum_by_item(opened, past, event => paid_over(name, event.action))
  sum_by_item(opened, past, event => paid_back(event.action))
  sum_by_item(opened, past, event => paid_in(event.action))
  entries_add_up(entries, opened, past, name)
}

spec fn all_money_in(entries: [Entry]) -> Money {
  entries.sum(entry => entry.balance.held)
    + entries.sum(entry => entry.balance.returned)
    + entries.sum(entry => entry.balance.handovers.sum(handover => handover.amount))
}

spec fn times_named(event: Event, items: [Item]) -> Int {
  items.count(item => event.action.item() == item.id)
}

spec fn naming(item: Item, events: [Event]) -> [Event] {
  events.filter(event => event.action.item() == item.id)
}

proof fn each_event_has_one_item(book: Book, today: Date) {
  spec opened = book.items.values().filter(item => item.opened_on <= today)
  claim every event in book.events.filter(each => each.date <= today) {
    event.action.item() is none or times_named(event, opened) == 1
  }

  prove every event in book.events {
    if event.date <= today and event.action.item() is not none { times_named(event, opened) == 1 }
  } by {
    one_item_has_the_id(event, book.items.values(), today)
  }
}

proof fn one_item_has_the_id(event: Event, items: [Item], today: Date) {
  require every j in 0..items.size {
    every i in 0..j { items[i].id != items[j].id }
  }

  require any item in items { event.action.item() == item.id and item.opened_on <= today }
  claim times_named(event, items.filter(item => item.opened_on <= today)) == 1
}

proof fn sum_by_item(items: [Item], events: [Event], amount: fn(Event) -> Money) {
  require every event in events { amount(event) == 0 or times_named(event, items) == 1 }
  claim items.sum(item => naming(item, events).sum(amount)) == events.sum(amount)

  if events.last() is some(last) {
    rest = events[..events.size - 1]
    sum_by_item(items, rest, amount)
    event_adds_to_its_items(items, rest, last, amount)
  }
}

proof fn event_adds_to_its_items(
  items: [Item],
  events: [Event],
  last: Event,
  amount: fn(Event) -> Money,
) {
  claim items.sum(item => naming(item, events + [last]).sum(amount))
    == items.sum(item => naming(item, events).sum(amount)) + amount(last) * times_named(last, items)

  if items.size > 0 {
    event_adds_to_its_items(items[..items.size - 1], events, last, amount)
  }
}

proof fn entries_add_up(entries: [Entry], items: [Item], events: [Event], name: Text) {
  require entries.map(entry => entry.item) == items
  require every entry in entries {
    entry.balance.accounts_for(entry.item, naming(entry.item, events))
  }

  claim entries.sum(entry => entry.balance.handed_to(name))
    == items.sum(item => naming(item, events).sum(event => paid_over(name, event.action)))
  claim entries.sum(entry => entry.balance.returned)
    == items.sum(item => naming(item, events).sum(event => paid_back(event.action)))
  claim all_money_in(entries)
    == items.sum(item => item.amount)
      + items.sum(item => naming(item, events).sum(event => paid_in(event.action)))

  if entries.size > 0 {
    entries_add_up(entries[..entries.size - 1], items[..items.size - 1], events, name)
  }
}
