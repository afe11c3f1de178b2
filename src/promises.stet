// What `review` claims of each entry, in terms of the book alone.
part of review

// Money goes to the jurisdiction of the last known address that its own owners give it.
spec fn follows_address(entry: Entry, book: Book, today: Date) -> Bool {
  opaque
  owners = item_owners_of(entry.item, book, today)
  entry.jurisdiction == rightful_jurisdiction(owners, book.policy.home)
    and entry.is_reachable == every survivor in survivors_among(owners) { survivor.is_reachable }
}

// Nobody goes without a letter as unreachable unless each address that they ever had was followed
// by returned mail, more than 30 days later.
spec fn spares_new_addresses(entry: Entry, book: Book, today: Date) -> Bool {
  opaque
  every own in entry.notices {
    if own.notice is :waived(:unreachable_owner) {
      has_lost_every_address(history_of(own.owner, book, today))
    }
  }
}

spec fn has_lost_every_address(history: [Event]) -> Bool {
  every address in history {
    if gives_address(address.action) {
      any mail in history {
        mail.action is :returned_mail(_) and days_between(address.date, mail.date) > 30
      }
    }
  }
}

// Nobody is called unreachable, or goes without a letter as such, if mail is getting through to
// them. Without a mailing, no return is forgiven.
spec fn forgives_slips(entry: Entry, book: Book, today: Date) -> Bool {
  opaque
  every own in entry.notices {
    history = history_of(own.owner, book, today)
    (not is_getting_mail(history, today)
        or (own.is_reachable and own.notice is not :waived(:unreachable_owner)))
      and (history.any(event => event.action is :mailing(_))
        or own.is_reachable == not has_lost_every_address(history))
  }
}

// They have an address, and nothing has come back since a mailing that's more than 30 days old.
spec fn is_getting_mail(history: [Event], today: Date) -> Bool {
  (any event in history { gives_address(event.action) }) and any mailing in history {
    mailing.action is :mailing(_)
      and days_between(mailing.date, today) > 30
      and every event in history {
        event.action is not :returned_mail(_) or event.date < mailing.date
      }
  }
}

// An item that holds money has just the clock that its owners' histories give it, and belongs in
// the first report whose cutoff it makes.
spec fn has_right_dates(entry: Entry, book: Book, today: Date) -> Bool {
  opaque
  law = book.policy.jurisdictions.get(entry.jurisdiction) else return false
  if entry.balance.held == 0 { return entry.timeline is none }
  entry.timeline?.clock
      == rightful_clock(entry.item, book.policy, item_owners_of(entry.item, book, today))
    and (entry.timeline is not some(timeline)
      or law.is_first_report_for(timeline.clock.dormant_on, timeline.report_due))
}

pub spec fn rightful_clock(item: Item, policy: Policy, owners: [ItemOwner]) -> DormancyClock? {
  law = try policy.jurisdictions.get(rightful_jurisdiction(owners, policy.home))
  earliest_clock(item, try law.dormancy.get(item.property_type), owners)
}

// Money that a jurisdiction could take is on its way to a report, unless a survivor has an address
// for mail to come back from.
spec fn is_not_stranded(entry: Entry, book: Book, today: Date) -> Bool {
  opaque
  entry.status is :closed | :exempt
    or entry.timeline is not none
    or has_addressed_survivor(entry.item, book, today)
}

spec fn has_addressed_survivor(item: Item, book: Book, today: Date) -> Bool {
  opaque
  any survivor in survivors_among(item_owners_of(item, book, today)) {
    any event in history_of(survivor.name, book, today) { gives_address(event.action) }
  }
}

// No returned-mail clock starts while any owner, survivor or not, could still be getting mail.
spec fn waits_for_every_address(entry: Entry, book: Book, today: Date) -> Bool {
  opaque
  timeline = entry.timeline else return true
  law = book.policy.jurisdictions.get(entry.jurisdiction) else return false
  rule = law.dormancy.get(entry.item.property_type) else return false
  rule.trigger is :silence or every owner in owners_of(entry.item) {
    is_past_mail_by(timeline.clock.started_on, entry.item, history_of(owner, book, today))
  }
}

// They have no address, or by that day had died, or had mail come back since the item was opened.
spec fn is_past_mail_by(day: Date, item: Item, history: [Event]) -> Bool {
  (every event in history { not gives_address(event.action) }) or any event in history {
    event.date <= day
      and (event.action is :death
        or (event.action is :returned_mail(_) and event.date >= item.opened_on))
  }
}

// Each survivor's own notice has run, or is waived.
spec fn has_had_notice(entry: Entry, book: Book, today: Date) -> Bool {
  opaque
  law = book.policy.jurisdictions.get(entry.jurisdiction) else return false
  timeline = entry.timeline else return false
  entry.balance.held < law.notice.waived_below
    or every survivor in survivors_among(item_owners_of(entry.item, book, today)) {
      (law.notice.waived_if_unreachable
          and is_unreachable(history_of(survivor.name, book, today), today))
        or has_had_letter(survivor.name, entry.item, law.notice, timeline.report_due, book, today)
    }
}

spec fn has_had_letter(
  owner: Text,
  item: Item,
  rule: NoticeRule,
  due: Date,
  book: Book,
  today: Date,
) -> Bool {
  opaque
  past = past_of(book, today)
  any at in 0..past.size {
    is_open_letter(at, owner, item, book, today)
      and days_between(past[at].date, due) <= rule.window_days
      and days_between(past[at].date, today) >= rule.days
  }
}

// The status is exact, so all that's due is listed, and every owner who's owed a letter is named.
spec fn has_right_status(entry: Entry, book: Book, today: Date) -> Bool {
  opaque
  law = book.policy.jurisdictions.get(entry.jurisdiction) else return false
  if entry.balance.held == 0 { return entry.status is :closed }
  if law.exempt.has(entry.item.property_type) { return entry.status is :exempt }
  if not law.dormancy.has(entry.item.property_type) { return false }
  timeline = entry.timeline else return entry.status is :active

  is_dormant = timeline.clock.dormant_on <= today
  is_due = is_dormant and law.has_come_up(timeline.report_due, today)
  idle: Status = if is_dormant { :waiting } else { :active }
  expected: Status = match timeline.notice {
    :unsent(send_from, _) => if send_from <= today { :needs_letter } else { idle }
    :sent(_, ends_on) if today < ends_on => :in_notice
    :sent(_, _) => if is_due { :handover } else { :waiting }
    :waived(_) => if is_due { :handover } else { idle }
  }

  entry.status == expected
}

// Each survivor has just the notice that the rules give them, and the item has the longest.
spec fn has_right_notice(entry: Entry, book: Book, today: Date) -> Bool {
  opaque
  law = book.policy.jurisdictions.get(entry.jurisdiction) else return false
  timeline = entry.timeline else return entry.notices.size == 0
  survivors = survivors_among(item_owners_of(entry.item, book, today))
  timeline.notice.is_longest_of(entry.notices)
    and entry.notices.size == survivors.size
    and every i, own in entry.notices {
      own.owner == survivors[i].name
        and is_rightful(
          own, entry.item, entry.balance.held, law.notice, timeline.report_due, book, today,
        )
    }
}

spec fn is_rightful(
  own: OwnerNotice,
  item: Item,
  held: Amount,
  rule: NoticeRule,
  due: Date,
  book: Book,
  today: Date,
) -> Bool {
  opaque
  letters = letters_that_count(own.owner, item, book, today, due, rule.window_days)
  own.is_reachable == not is_unreachable(history_of(own.owner, book, today), today)
    and own.notice.follows(rule, letters, held, own.is_reachable, due)
}

spec fn has_right_warning(entry: Entry, book: Book, today: Date) -> Bool {
  opaque
  entry.has_activity_after_death
    == (entry.status is not :closed | :exempt and any owner in owners_of(entry.item) {
      casts_doubt_on_death(entry.item, book, history_of(owner, book, today))
    })
}

spec fn is_accounted_for(entry: Entry, book: Book, today: Date) -> Bool {
  opaque
  entry.balance.accounts_for(entry.item, events_about(entry.item, book, today))
}

spec fn events_about(item: Item, book: Book, today: Date) -> [Event] {
  book.events.filter(event => event.date <= today).filter(event => event.action.item() == item.id)
}

spec fn has_lain_dormant(entry: Entry, book: Book, today: Date) -> Bool {
  opaque
  law = book.policy.jurisdictions.get(entry.jurisdiction) else return false
  rule = law.dormancy.get(entry.item.property_type) else return false
  is_dormant_under(rule, entry.item, book, today)
}

// All the owners have been silent for the usual period, or all have been dead and silent for the
// other one.
spec fn is_dormant_under(rule: Dormancy, item: Item, book: Book, today: Date) -> Bool {
  opaque
  (every owner in owners_of(item) { has_been_silent_for(rule.months, owner, item, book, today) })
    or (rule.months_after_death is some(months) and every owner in owners_of(item) {
      death_date(history_of(owner, book, today)) is some(died_on)
        and are_months_apart(died_on, today, months)
        and has_been_silent_for(months, owner, item, book, today)
    })
}

spec fn has_been_silent_for(months: Int, owner: Text, item: Item, book: Book, today: Date) -> Bool {
  died_on = death_date(history_of(owner, book, today))
  are_months_apart(item.payable_on, today, months) and every event in book.events {
    if event.owner == owner
        and event.date <= today
        and shows_interest(event, item.id, book, died_on) {
      are_months_apart(event.date, today, months)
    }
  }
}

pub spec fn without_company_actions(events: [Event]) -> [Event] {
  events.filter(event => not is_company_action(event.action))
}

// If two entries are for the same item, and both hold money, they have one clock and report date.
pub spec fn have_same_dates(entry: Entry, other: Entry) -> Bool {
  if entry.item != other.item or entry.balance.held == 0 or other.balance.held == 0 { return true }
  entry.timeline?.clock == other.timeline?.clock
    and entry.timeline?.report_due == other.timeline?.report_due
}
