// Lemmas that lead from an owner's history back to the book's events.
part of review

proof fn letters_are_in_the_book(item: Item, book: Book, today: Date) {
  claim every sent_on in letters_since_address(item.id, history_of(item.owner, book, today)) {
    any event in book.events {
      event.action is :final_letter(id) and id == item.id and event.date == sent_on
    }
  }

  prove every event in history_of(item.owner, book, today) { book.events.has(event) }
}

proof fn no_interest_is_missed(item: Item, book: Book, today: Date) {
  spec history = history_of(item.owner, book, today)
  claim every event in book.events {
    if event.owner == item.owner
        and event.date <= today
        and shows_interest(event, item.id, book, death_date(history)) {
      last_interest_in(item.id, book, history) is some(shown_on) and event.date <= shown_on
    }
  }
}

proof fn silence_is_real(
  item: Item,
  kind: Kind,
  owner: Owner,
  rule: Dormancy,
  book: Book,
  today: Date,
) {
  require owner.has_interest_of(history_of(item.owner, book, today), book)
  require kind_in(book, item.id) == kind
  claim if follows_silence(today, item, kind, owner, rule) {
    is_dormant_under(rule, item, book, today)
  }

  no_interest_is_missed(item, book, today)
}
