// Why the company's mailings, final letters and automatic postings move no clock.
part of review

spec fn is_dated_by(entry: Entry, book: Book, today: Date) -> Bool {
  follows_address(entry, book, today) and has_right_dates(entry, book, today)
}

proof fn dates_agree(entry: Entry, book: Book, other: Entry, other_book: Book, today: Date) {
  require identical(book.policy, other_book.policy), identical(book.items, other_book.items)
  require without_company_actions(book.events) == without_company_actions(other_book.events)
  claim if is_dated_by(entry, book, today) and is_dated_by(other, other_book, today) {
    have_same_dates(entry, other)
  }

  item = entry.item
  prove every name in owners_of(item) {
    ItemOwner { ..item_owner_of(name, item, book, today), is_reachable: true }
      == ItemOwner { ..item_owner_of(name, item, other_book, today), is_reachable: true }
  } by {
    history_without_company_actions(name, book, today)
    history_without_company_actions(name, other_book, today)
    owner_ignores_company_actions(item, book, book, history_of(name, book, today))
    owner_ignores_company_actions(item, other_book, book, history_of(name, other_book, today))
  }

  // A mailing can make an owner reachable, but neither a jurisdiction nor a clock goes by that.
  (owners, others) = (item_owners_of(item, book, today), item_owners_of(item, other_book, today))
  prove all_reachable(owners) == all_reachable(others)
  dates_ignore_reachability(item, book.policy, owners)
  dates_ignore_reachability(item, book.policy, others)
}

proof fn history_without_company_actions(name: Text, book: Book, today: Date) {
  claim without_company_actions(history_of(name, book, today))
    == in_order(without_company_actions(book.events).filter(event => event.date <= today))
      .filter(event => event.owner == name)

  past = book.events.filter(event => event.date <= today)
  filter_keeps_order(past, event => not is_company_action(event.action))
  filters_swap(
    book.events,
    event => event.date <= today,
    event => not is_company_action(event.action),
  )
  filters_swap(
    in_order(past),
    event => event.owner == name,
    event => not is_company_action(event.action),
  )
}

// The test that `without_company_actions` filters by.
spec fn is_kept(event: Event) -> Bool { not is_company_action(event.action) }

proof fn owner_ignores_company_actions(item: Item, book: Book, other_book: Book, history: [Event]) {
  require identical(book.policy, other_book.policy), identical(book.items, other_book.items)

  spec rest = without_company_actions(history)
  claim last_address(history) == last_address(rest)
  claim return_dates(history) == return_dates(rest)
  claim death_date(history) == death_date(rest)
  claim last_interest_in(item.id, book, history) == last_interest_in(item.id, other_book, rest)
  claim casts_doubt_on_death(item, book, history) == casts_doubt_on_death(item, other_book, rest)

  died_on = death_date(history)
  prove died_on == death_date(rest)
  narrower_filter_decides(history, is_kept, event => gives_address(event.action))
  narrower_filter_decides(history, is_kept, event => event.action is :returned_mail(_))
  narrower_filter_decides(history, is_kept, event => shows_interest(event, item.id, book, died_on))
}
