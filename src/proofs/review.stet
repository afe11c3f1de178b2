// Lemmas that lead from an owner's history back to the book's events.
part of review

// Each field is just what the book gives, and the entry lacks a clock only if it has to.
spec fn is_exact(entry: Entry, book: Book, today: Date) -> Bool {
  is_accounted_for(entry, book, today)
    and follows_address(entry, book, today)
    and is_not_stranded(entry, book, today)
    and has_right_dates(entry, book, today)
    and has_right_notice(entry, book, today)
    and has_right_status(entry, book, today)
    and has_right_warning(entry, book, today)
}

// The rest of what `review` claims follows from that, however the entry was worked out.
proof fn exact_entry_keeps_the_rules(entry: Entry, book: Book, today: Date) {
  require is_exact(entry, book, today)
  claim if entry.status is :handover { has_had_notice(entry, book, today) }
  claim if entry.status is :handover { has_lain_dormant(entry, book, today) }
  claim spares_new_addresses(entry, book, today) and forgives_slips(entry, book, today)
  claim waits_for_every_address(entry, book, today)

  listing_follows_notice(entry, book, today)
  waiver_spares_new_addresses(entry, book, today)
  notices_forgive_slips(entry, book, today)
  if entry.timeline is not none
      and book.policy.jurisdictions.get(entry.jurisdiction) is some(law)
      and law.dormancy.get(entry.item.property_type) is some(rule) {
    owners = item_owners_of(entry.item, book, today)
    clock_follows_silence(entry.item, rule, owners, today)
    silence_is_real(entry.item, rule, book, today)
    clock_waits_for_every_address(entry, rule, book, today)
  }
}

proof fn postings_are_enough(balance: Balance, item: Item, book: Book, today: Date) {
  spec past = book.events.filter(event => event.date <= today)

  require balance.accounts_for(item, postings_to(item.id, in_order(past)))

  claim balance.accounts_for(item, events_about(item, book, today))

  postings_have_the_sum(item.id, past, event => paid_in(event.action))
  postings_have_the_sum(item.id, past, event => paid_back(event.action))
  prove every name: Text {
    balance.handed_to(name)
      == events_about(item, book, today).sum(event => paid_over(name, event.action))
  } by {
    postings_have_the_sum(item.id, past, event => paid_over(name, event.action))
  }
}

proof fn postings_have_the_sum(item_id: Text, events: [Event], amount: fn(Event) -> Money) {
  require every event in events { event.action.moves_money() or amount(event) == 0 }
  claim postings_to(item_id, in_order(events)).sum(amount)
    == events.filter(event => event.action.item() == item_id).sum(amount)

  prove postings_to(item_id, in_order(events)).sum(amount)
    == postings_to(item_id, events).sum(amount)
}

proof fn item_owners_match_histories(item: Item, book: Book, today: Date) {
  spec owners = item_owners_of(item, book, today)
  claim every owner in owners {
    history = history_of(owner.name, book, today)
    owners_of(item).has(owner.name)
      and owner.is_reachable == not is_unreachable(history, today)
      and owner.mail_returned_on.is_sorted()
      and (owner.address is none or any event in history { gives_address(event.action) })
  }

  claim (any owner in owners { owner.has_activity_after_death }) == any name in owners_of(item) {
    casts_doubt_on_death(item, book, history_of(name, book, today))
  }

  prove every i, name in owners_of(item) {
    history = history_of(name, book, today)
    owners[i].name == name
      and owners[i].has_activity_after_death == casts_doubt_on_death(item, book, history)
  }
}

proof fn mail_is_awaited(item: Item, book: Book, today: Date) {
  spec owners = item_owners_of(item, book, today)
  claim if addressed_survivors(owners).size > 0 { has_addressed_survivor(item, book, today) }

  item_owners_match_histories(item, book, today)
  if addressed_survivors(owners).first() is some(survivor) {
    prove survivors_among(owners).has(survivor) and owners.has(survivor)
  }
}

proof fn clock_waits_for_every_address(entry: Entry, rule: Dormancy, book: Book, today: Date) {
  spec owners = item_owners_of(entry.item, book, today)

  require book.policy.jurisdictions.get(entry.jurisdiction) is some(law)
    and law.dormancy.get(entry.item.property_type) == rule
  require entry.timeline?.clock == earliest_clock(entry.item, rule, owners)

  claim waits_for_every_address(entry, book, today)

  if rule.trigger is :returned_mail and entry.timeline is some(timeline) {
    prove every i, name in owners_of(entry.item) {
      is_past_mail_by(timeline.clock.started_on, entry.item, history_of(name, book, today))
    } by {
      if owners[i].address is not none { clock_outwaits(owners[i], entry.item, rule, owners) }
      wait_is_in_history(name, timeline.clock.started_on, entry.item, book, today)
    }
  }
}

proof fn wait_is_in_history(name: Text, day: Date, item: Item, book: Book, today: Date) {
  spec owner = item_owner_of(name, item, book, today)
  claim if owner.address is none or is_waited_out(owner, item, day) {
    is_past_mail_by(day, item, history_of(name, book, today))
  }
}

proof fn listing_follows_notice(entry: Entry, book: Book, today: Date) {
  require has_right_notice(entry, book, today), has_right_status(entry, book, today)
  claim if entry.status is :handover { has_had_notice(entry, book, today) }

  if entry.status is :handover
      and entry.timeline is some(timeline)
      and book.policy.jurisdictions.get(entry.jurisdiction) is some(law) {
    prove every i, survivor in survivors_among(item_owners_of(entry.item, book, today)) {
      entry.balance.held < law.notice.waived_below
        or (law.notice.waived_if_unreachable
          and is_unreachable(history_of(survivor.name, book, today), today))
        or has_had_letter(survivor.name, entry.item, law.notice, timeline.report_due, book, today)
    } by {
      letter_has_run(
        entry.notices[i],
        entry.item,
        entry.balance.held,
        law.notice,
        timeline.report_due,
        book,
        today,
      )
    }
  }
}

proof fn letter_has_run(
  own: OwnerNotice,
  item: Item,
  held: Amount,
  rule: NoticeRule,
  due: Date,
  book: Book,
  today: Date,
) {
  require is_rightful(own, item, held, rule, due, book, today)
  claim if own.notice is :sent(_, ends_on) and ends_on <= today {
    has_had_letter(own.owner, item, rule, due, book, today)
  }

  if own.notice is :sent(sent_on, _) { letter_is_in_history(sent_on, own.owner, item, book, today) }
}

proof fn waiver_spares_new_addresses(entry: Entry, book: Book, today: Date) {
  require has_right_notice(entry, book, today)
  claim spares_new_addresses(entry, book, today)

  prove every own in entry.notices {
    if own.notice is :waived(:unreachable_owner) {
      has_lost_every_address(history_of(own.owner, book, today))
    }
  } by {
    latest_address_is_lost_last(history_of(own.owner, book, today), today)
  }
}

proof fn latest_address_is_lost_last(history: [Event], today: Date) {
  require is_in_order(history), is_unreachable(history, today)
  claim has_lost_every_address(history)

  prove every event in history {
    if gives_address(event.action) {
      last_address(history) is some(latest) and event.date <= latest.date
    }
  }
}

proof fn notices_forgive_slips(entry: Entry, book: Book, today: Date) {
  require has_right_notice(entry, book, today)
  claim forgives_slips(entry, book, today)

  prove every own in entry.notices {
    history = history_of(own.owner, book, today)
    (not is_getting_mail(history, today) or not is_unreachable(history, today))
      and (history.any(event => event.action is :mailing(_))
        or is_unreachable(history, today) == has_lost_every_address(history))
  } by {
    mailings_decide_slips(history_of(own.owner, book, today), today)
  }
}

proof fn mailings_decide_slips(history: [Event], today: Date) {
  require is_in_order(history)
  claim if is_getting_mail(history, today) { not is_unreachable(history, today) }
  claim history.any(event => event.action is :mailing(_))
    or is_unreachable(history, today) == has_lost_every_address(history)

  if is_unreachable(history, today) { latest_address_is_lost_last(history, today) }
}

proof fn letter_is_in_history(sent_on: Date, name: Text, item: Item, book: Book, today: Date) {
  spec past = past_of(book, today)

  require standing_letters(name, item.id, past).has(sent_on)
  require is_unanswered(sent_on, item, book, today)

  claim any at in 0..past.size {
    is_open_letter(at, name, item, book, today) and past[at].date == sent_on
  }
}

spec fn is_notice_for(
  survivor: ItemOwner,
  own: OwnerNotice,
  entry: Entry,
  last_interest: Date?,
  sent: SentLetters,
  rule: NoticeRule,
  due: Date,
) -> Bool {
  letters = facts_of(survivor, entry, last_interest, sent, due).timely_letters(rule.window_days)
  own.owner == survivor.name
    and own.is_reachable == survivor.is_reachable
    and own.notice.follows(rule, letters, entry.balance.held, own.is_reachable, due)
}

spec fn facts_of(
  survivor: ItemOwner,
  entry: Entry,
  last_interest: Date?,
  sent: SentLetters,
  report_due: Date,
) -> NoticeFacts {
  NoticeFacts {
    held: entry.balance.held,
    report_due,
    letters: sent.standing(survivor.name, entry.item.id),
    last_interest,
    is_reachable: survivor.is_reachable,
  }
}

proof fn notices_are_rightful(
  notices: [OwnerNotice],
  entry: Entry,
  sent: SentLetters,
  rule: NoticeRule,
  due: Date,
  book: Book,
  today: Date,
) {
  spec item = entry.item
  spec owners = item_owners_of(item, book, today)
  spec survivors = survivors_among(owners)
  spec shown_on = last_interest_among(owners)

  require book.items.get(item.id) == item, sent.sums_up(past_of(book, today), book)
  require notices.size == survivors.size and every i, own in notices {
    is_notice_for(survivors[i], own, entry, shown_on, sent, rule, due)
  }

  claim every i, own in notices {
    own.owner == survivors[i].name
      and is_rightful(own, item, entry.balance.held, rule, due, book, today)
  }

  item_owners_match_histories(item, book, today)
  prove every i, own in notices {
    own.owner == survivors[i].name
      and is_rightful(own, item, entry.balance.held, rule, due, book, today)
  } by {
    prove owners.has(survivors[i])
    facts = facts_of(survivors[i], entry, shown_on, sent, due)
    timely_letters_count(facts, own.owner, item, book, today, rule.window_days)
  }
}

proof fn timely_letters_count(
  facts: NoticeFacts,
  name: Text,
  item: Item,
  book: Book,
  today: Date,
  window_days: Int,
) {
  require facts.letters == standing_letters(name, item.id, past_of(book, today))
  require facts.last_interest == last_interest_among(item_owners_of(item, book, today))
  claim facts.timely_letters(window_days)
    == letters_that_count(name, item, book, today, facts.report_due, window_days)

  prove every sent_on: Date {
    is_unanswered(sent_on, item, book, today)
      == (facts.last_interest is not some(shown_on) or shown_on < sent_on)
  } by {
    last_interest_answers(sent_on, item, book, today)
  }
}

proof fn last_interest_answers(sent_on: Date, item: Item, book: Book, today: Date) {
  spec owners = item_owners_of(item, book, today)
  claim is_unanswered(sent_on, item, book, today)
    == (last_interest_among(owners) is not some(shown_on) or shown_on < sent_on)

  prove every i, name in owners_of(item) {
    history = history_of(name, book, today)
    (owners[i].last_interest is not some(shown_on) or shown_on < sent_on)
      == every event in history {
        if shows_interest(event, item.id, book, death_date(history)) { event.date < sent_on }
      }
  } by {
    prove owners[i].last_interest == last_interest_in(item.id, book, history_of(name, book, today))
  }
}

proof fn no_interest_is_missed(name: Text, item: Item, book: Book, today: Date) {
  spec history = history_of(name, book, today)
  claim every event in book.events {
    if event.owner == name
        and event.date <= today
        and shows_interest(event, item.id, book, death_date(history)) {
      last_interest_in(item.id, book, history) is some(shown_on) and event.date <= shown_on
    }
  }

  prove every event in book.events {
    if event.date <= today { past_of(book, today).has(event) }
  }

  prove every event in book.events {
    if event.owner == name and event.date <= today { history.has(event) }
  }

  prove every event in history {
    if shows_interest(event, item.id, book, death_date(history)) {
      last_interest_in(item.id, book, history) is some(shown_on) and event.date <= shown_on
    }
  }
}

proof fn silence_is_real(item: Item, rule: Dormancy, book: Book, today: Date) {
  claim if follows_silence(today, item, item_owners_of(item, book, today), rule) {
    is_dormant_under(rule, item, book, today)
  }

  owners = item_owners_of(item, book, today)
  quiet_since = later(item.payable_on, last_interest_among(owners))
  if are_months_apart(quiet_since, today, rule.months) {
    all_have_been_silent(rule.months, item, book, today)
  } else if follows_silence(today, item, owners, rule)
      and rule.months_after_death is some(months)
      and last_death_among(owners) is not none {
    // The period after a death needs the same silence, and has passed since each owner died.
    all_have_been_silent(months, item, book, today)
    prove every i, name in owners_of(item) {
      death_date(history_of(name, book, today)) is some(death)
        and are_months_apart(death, today, months)
    }
  }
}

proof fn all_have_been_silent(months: Int, item: Item, book: Book, today: Date) {
  spec owners = item_owners_of(item, book, today)

  require are_months_apart(later(item.payable_on, last_interest_among(owners)), today, months)

  claim every name in owners_of(item) { has_been_silent_for(months, name, item, book, today) }

  prove every i, name in owners_of(item) {
    has_been_silent_for(months, name, item, book, today)
  } by {
    prove owners[i].last_interest == last_interest_in(item.id, book, history_of(name, book, today))
    no_interest_is_missed(name, item, book, today)
  }
}
