// Lemmas that lead from an owner's history back to the book's events.
part of review

proof fn postings_are_enough(balance: Balance, item: Item, book: Book, today: Date) {
  spec past = book.events.filter(event => event.date <= today)

  require balance.accounts_for(item, postings_to(item.id, in_order(past)))

  claim balance.accounts_for(item, events_about(item, book, today))

  postings_have_the_sum(item.id, past, event => paid_in(event.action))
  postings_have_the_sum(item.id, past, event => paid_back(event.action))
  prove every name: Text {
    balance.handed_to(name)
      == events_about(item, book, today).sum(event => paid_over(name, event.action))
  } by {
    postings_have_the_sum(item.id, past, event => paid_over(name, event.action))
  }
}

proof fn postings_have_the_sum(item_id: Text, events: [Event], amount: fn(Event) -> Money) {
  require every event in events { event.action.moves_money() or amount(event) == 0 }
  claim postings_to(item_id, in_order(events)).sum(amount)
    == events.filter(event => event.action.item() == item_id).sum(amount)

  prove postings_to(item_id, in_order(events)).sum(amount)
    == postings_to(item_id, events).sum(amount)
}

proof fn listing_follows_notice(entry: Entry, book: Book, today: Date) {
  require has_right_notice(entry, book, today), has_right_status(entry, book, today)
  claim if entry.status is :handover { has_had_notice(entry, book, today) }
}

proof fn waiver_spares_new_addresses(entry: Entry, book: Book, today: Date) {
  require has_right_notice(entry, book, today)
  claim spares_new_addresses(entry, book, today)
}

proof fn no_interest_is_missed(owner: Text, item: Item, book: Book, today: Date) {
  spec history = history_of(owner, book, today)
  claim every event in book.events {
    if event.owner == owner
        and event.date <= today
        and shows_interest(event, item.id, book, death_date(history)) {
      last_interest_in(item.id, book, history) is some(shown_on) and event.date <= shown_on
    }
  }
}

proof fn silence_is_real(item: Item, rule: Dormancy, book: Book, today: Date) {
  claim if follows_silence(today, item, holders_of(item, book, today), rule) {
    is_dormant_under(rule, item, book, today)
  }

  holders = holders_of(item, book, today)
  prove every owner in owners_of(item) {
    every event in book.events {
      if event.owner == owner
          and event.date <= today
          and shows_interest(event, item.id, book, death_date(history_of(owner, book, today))) {
        last_interest_among(holders) is some(shown_on) and event.date <= shown_on
      }
    }
  } by {
    no_interest_is_missed(owner, item, book, today)
  }
}

spec fn is_dated_by(entry: Entry, book: Book, today: Date) -> Bool {
  follows_address(entry, book, today) and has_right_dates(entry, book, today)
}

proof fn dates_agree(entry: Entry, book: Book, other: Entry, other_book: Book, today: Date) {
  require identical(book.policy, other_book.policy), identical(book.items, other_book.items)
  require without_company_actions(book.events) == without_company_actions(other_book.events)
  claim if is_dated_by(entry, book, today) and is_dated_by(other, other_book, today) {
    have_same_dates(entry, other)
  }

  prove every owner in owners_of(entry.item) {
    holder_with(history_of(owner, book, today), owner, entry.item, book)
      == holder_with(history_of(owner, other_book, today), owner, entry.item, other_book)
  } by {
    history_without_company_actions(owner, book, today)
    history_without_company_actions(owner, other_book, today)
    holder_ignores_company_actions(owner, entry.item, book, book, history_of(owner, book, today))
    holder_ignores_company_actions(
      owner,
      entry.item,
      other_book,
      book,
      history_of(owner, other_book, today),
    )
  }
}

proof fn history_without_company_actions(owner: Text, book: Book, today: Date) {
  claim without_company_actions(history_of(owner, book, today))
    == in_order(without_company_actions(book.events).filter(event => event.date <= today))
      .filter(event => event.owner == owner)

  past = book.events.filter(event => event.date <= today)
  filter_keeps_order(past, event => not is_company_action(event.action))
  filters_commute(book.events, event => event.date <= today)
  filters_commute(in_order(past), event => event.owner == owner)
}

proof fn holder_ignores_company_actions(
  owner: Text,
  item: Item,
  book: Book,
  other_book: Book,
  history: [Event],
) {
  require identical(book.policy, other_book.policy), identical(book.items, other_book.items)

  spec rest = without_company_actions(history)
  claim holder_with(history, owner, item, book) == holder_with(rest, owner, item, other_book)

  died_on = death_date(history)
  prove died_on == death_date(rest)
  nothing_is_lost(history, event => gives_address(event.action))
  nothing_is_lost(history, event => event.action is :returned_mail(_))
  nothing_is_lost(history, event => shows_interest(event, item.id, book, died_on))
}

proof fn filters_commute(events: [Event], keep: fn(Event) -> Bool) {
  claim without_company_actions(events.filter(keep)) == without_company_actions(events).filter(keep)
}

proof fn nothing_is_lost(events: [Event], keep: fn(Event) -> Bool) {
  require every event in events { not (keep(event) and is_company_action(event.action)) }
  claim without_company_actions(events).filter(keep) == events.filter(keep)
}
