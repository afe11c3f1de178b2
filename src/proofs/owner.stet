// Why an Owner gives the same answers as the history that it sums up.
part of owner

pub proof fn item_owner_is_read_rightly(
  owner: Owner,
  name: Text,
  item: Item,
  kind: Kind,
  book: Book,
  today: Date,
) {
  spec history = history_of(name, book, today)

  require owner.sums_up(history, book), kind_in(book, item.id) == kind

  claim owner.as_item_owner(name, item, kind, today) == item_owner_of(name, item, book, today)

  address_is_read_rightly(owner, history, today)
  activity_is_read_rightly(owner, history, item, kind, book)
}

proof fn address_is_read_rightly(owner: Owner, history: [Event], today: Date) {
  require is_in_order(history), owner.has_addresses_of(history), owner.has_mailings_of(history)
  claim owner.residence?.address == last_known_address(history)
  claim owner.is_reachable(today) == not is_unreachable(history, today)

  if return_dates(history).last() is some(returned_on) {
    last_return_is_latest(returned_on, history)
    first_mailing_decides(returned_on, history, today)
    prove if is_slip(returned_on, history, today) {
      every event in history {
        if event.action is :returned_mail(_) { is_slip(event.date, history, today) }
      }
    }
  }
}

proof fn last_return_is_latest(returned_on: Date, history: [Event]) {
  require is_in_order(history), return_dates(history).last() == returned_on
  claim any event in history {
    event.action is :returned_mail(_) and event.date == returned_on
  }

  claim every event in history {
    event.action is not :returned_mail(_) or event.date <= returned_on
  }
}

// Nothing came back after the last return, so the first mailing since is the first to show a slip.
proof fn first_mailing_decides(returned_on: Date, history: [Event], today: Date) {
  require is_in_order(history)
  require every event in history {
    event.action is not :returned_mail(_) or event.date <= returned_on
  }

  claim is_slip(returned_on, history, today)
    == (first_mailing_after(returned_on, history) is some(mailed_on)
      and days_between(mailed_on, today) > 30)
}

proof fn activity_is_read_rightly(
  owner: Owner,
  history: [Event],
  item: Item,
  kind: Kind,
  book: Book,
) {
  require is_in_order(history), owner.has_activity_of(history, book), kind_in(book, item.id) == kind
  claim owner.has_activity_after_death(item, kind) == casts_doubt_on_death(item, book, history)
}
