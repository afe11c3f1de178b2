// Where each of a book's items stands on a given day.
part promises, proofs/company_actions, proofs/review

import time { Date, days_between }
import ./balance { Balance, Overdrawn, balance_of, paid_back, paid_in, paid_over }
import ./book { Book }
import ./calendar { OutsideCalendar, later }
import ./chronology { filter_keeps_order, in_order, is_in_order }
import ./clock {
  DormancyClock, addressed_survivors, are_months_apart, clock_follows_silence, clock_of,
  clock_outwaits, earliest_clock, follows_silence, is_waited_out,
}
import ./history {
  casts_doubt_on_death, death_date, gives_address, history_of, is_open_letter, is_unanswered,
  is_unreachable, item_owner_of, item_owners_of, last_address, last_death_among,
  last_interest_among, last_interest_in, letters_that_count, owners_of, past_of, return_dates,
  rightful_jurisdiction, shows_interest, standing_letters, survivors_among,
}
import ./interest { is_company_action }
import ./item_owners { ItemOwner, jurisdiction_of, last_interest_of, survivors_of }
import ./money { Amount, Money }
import ./notice { NoticeFacts, OwnerNotice, longest_of, notice_of }
import ./owner { Owner, item_owner_is_read_rightly, owners_by_name }
import ./policy { Dormancy, Jurisdiction, NoticeRule, Policy }
import ./proofs/filters { filters_swap, narrower_filter_decides }
import ./proofs/reachability { all_reachable, dates_ignore_reachability }
import ./records { Event, Item }
import ./sent_letters { SentLetters }
import ./status { Status, Timeline }

pub data Entry {
  item: Item,
  balance: Balance,
  jurisdiction: Text,  // who would receive what's held
  is_reachable: Bool,  // whether every survivor has a working address
  status: Status,
  timeline: Timeline? = none,       // none if no clock is running
  notices: List<OwnerNotice> = [],  // each survivor's, if there's a timeline, which has the longest
  // An event would have refreshed the item, had it not come after an owner's recorded death. So
  // that death may be a mistake. This is false for an exempt or closed item.
  has_activity_after_death: Bool = false,
}

// The survivors who are still owed a final letter that can go out now.
pub fn Entry.owed_letters(self) -> List<OwnerNotice> {
  if @status is :needs_letter { @notices.filter(own => own.notice is :unsent(_, _)) } else { [] }
}

pub data Unreviewable { item: Text, reason: Reason }
pub type Reason = overdrawn(Overdrawn) | missing_period(MissingPeriod) | outside_calendar

// The policy has neither a period nor an exemption here, and a guess could misdirect the money.
pub data MissingPeriod { jurisdiction: Text, property_type: Text }

Unreviewable is Shown {
  fn text(self) -> Text {
    problem = match @reason {
      :overdrawn(e) => "{e.taken} was taken on {e.date}, when it held {e.held}"
      :missing_period(e) => "{e.jurisdiction} has no dormancy period for {e.property_type}"
      :outside_calendar => "one of its deadlines is outside the years 0 to 9999"
    }

    "item {@item}: {problem}"
  }
}

// Returns an entry for each item that had been opened by `today`. Later events are left out.
// The claims cite the rules of NOTES.md, and their terms are defined in promises.stet.
pub fn review(book: Book, today: Date) -> List<Entry> {
  claim if succeeds {
    result.map(entry => entry.item) == book.items.values().filter(item => item.opened_on <= today)
  }

  // Rule "Notice".
  claim if succeeds {
    every entry in result {
      if entry.status is :handover { has_had_notice(entry, book, today) }
    }
  }

  // Rule "Money". `totals_match_the_book` says the same of the totals.
  claim if succeeds {
    every entry in result { is_accounted_for(entry, book, today) }
  }

  // Rule "Dormancy".
  claim if succeeds {
    every entry in result {
      if entry.status is :handover { has_lain_dormant(entry, book, today) }
    }
  }

  // Rule "Jurisdiction".
  claim if succeeds {
    every entry in result { follows_address(entry, book, today) }
  }

  // Rule "Unreachable owners", for mail that follows a new address, and for slips.
  claim if succeeds {
    every entry in result {
      spares_new_addresses(entry, book, today) and forgives_slips(entry, book, today)
    }
  }

  // Rule "Returned mail", for owners who have an address, and for those who don't.
  claim if succeeds {
    every entry in result {
      waits_for_every_address(entry, book, today) and is_not_stranded(entry, book, today)
    }
  }

  // The rest of each entry is just what README.md says. Rules "Company actions" and "The mailing
  // list" follow, by `company_actions_move_no_clock` and `letters_match_the_statuses`.
  claim if succeeds {
    every entry in result {
      has_right_dates(entry, book, today)
        and has_right_notice(entry, book, today)
        and has_right_status(entry, book, today)
        and has_right_warning(entry, book, today)
    }
  }

  events = book.events_through(today)
  owners = owners_by_name(book, events)
  sent = SentLetters.of(book, events)
  by_item = postings_by_item(events)
  unheard_of = Owner.of(book, [])

  book.items.values().into_filtered(item => item.opened_on <= today).map(item => {
    kind = book.policy.property_types[item.property_type]
    item_owners = item.owners()
      .map(name => (owners.get(name) else unheard_of).as_item_owner(name, item, kind, today))
    prove every name in owners_of(item) {
      (owners.get(name) else unheard_of).as_item_owner(name, item, kind, today)
        == item_owner_of(name, item, book, today)
    } by {
      prove (owners.get(name) else unheard_of).sums_up(history_of(name, book, today), book)
      item_owner_is_read_rightly(owners.get(name) else unheard_of, name, item, kind, book, today)
    }

    postings = by_item.get(item.id) else []
    entry = review_item(book, item, item_owners, sent, postings, today) catch e {
      reason: Reason = match e {
        Overdrawn(overdrawn) => :overdrawn(overdrawn)
        MissingPeriod(missing) => :missing_period(missing)
        OutsideCalendar(_) => :outside_calendar
      }

      fail Unreviewable { item: item.id, reason }
    }

    proof exact_entry_keeps_the_rules(entry, book, today)
    entry
  })
}

// Rule "Company actions".
// Two books that differ only in the company's mailings, final letters and automatic postings give
// an item the same clock and report date. If a posting empties an item, it has no clock to compare.
pub proof fn company_actions_move_no_clock(book: Book, other_book: Book, today: Date) {
  require identical(book.policy, other_book.policy), identical(book.items, other_book.items)
  require without_company_actions(book.events) == without_company_actions(other_book.events)
  claim if review(book, today) returns entries and review(other_book, today) returns others {
    every entry in entries {
      every other in others { have_same_dates(entry, other) }
    }
  }

  prove every entry: Entry {
    every other: Entry {
      if is_dated_by(entry, book, today) and is_dated_by(other, other_book, today) {
        have_same_dates(entry, other)
      }
    }
  } by {
    dates_agree(entry, book, other, other_book, today)
  }
}

fn postings_by_item(events: [Event]) -> Map<Text, List<Event>> {
  claim every id: Text { (result.get(id) else []) == postings_to(id, events) }

  var postings = Map<Text, List<Event>>()
  for event in events {
    if event.action.moves_money() and event.action.item() is some(id) {
      postings.get_or_insert(id, []).push(event)
    }
  }

  postings
}

spec fn postings_to(item_id: Str, events: [Event]) -> [Event] {
  events.filter(event => event.action.moves_money() and event.action.item() == item_id)
}

fn review_item(
  book: Book,
  item: Item,
  owners: [ItemOwner],
  sent: SentLetters,
  postings: [Event],
  today: Date,
) -> Entry {
  proved require postings == postings_to(item.id, past_of(book, today))
  proved require book.items.get(item.id) == item
  proved require owners == item_owners_of(item, book, today)
  proved require sent.sums_up(past_of(book, today), book)
  claim if succeeds { result.item == item and is_exact(result, book, today) }

  survivors = survivors_of(owners)
  jurisdiction = jurisdiction_of(owners, book.policy.home)
  law = book.policy.jurisdictions[jurisdiction]
  entry = untimed_entry(item, jurisdiction, law, owners, survivors, postings)
  proof {
    postings_are_enough(entry.balance, item, book, today)
    item_owners_match_histories(item, book, today)
    mail_is_awaited(item, book, today)
  }

  if entry.status is :closed | :exempt { return entry }
  clock = clock_of(item, owners, period_for(entry, law)) else return entry
  report_due = law.first_report_for(clock.dormant_on)
  notices = notices_of(survivors, entry, last_interest_of(owners), sent, law.notice, report_due)
  proof notices_are_rightful(notices, entry, sent, law.notice, report_due, book, today)

  timeline = Timeline { clock, report_due, notice: longest_of(notices) }
  status = timeline.status(today, law.next_report(today))
  Entry { ..entry, status, timeline, notices }
}

// All that doesn't depend on a clock. An item that could have one is active for now.
fn untimed_entry(
  item: Item,
  take jurisdiction: Text,
  law: Jurisdiction,
  owners: [ItemOwner],
  survivors: [ItemOwner],
  postings: [Event],
) -> Entry {
  balance = balance_of(item, postings)
  status = untimed_status(item, balance, law)
  Entry {
    item,
    balance,
    jurisdiction,
    is_reachable: survivors.all(survivor => survivor.is_reachable),
    status,
    has_activity_after_death: status is :active
      and owners.any(owner => owner.has_activity_after_death),
  }
}

fn untimed_status(item: Item, balance: Balance, law: Jurisdiction) -> Status {
  if balance.held == 0 { return :closed }
  if law.exempt.has(item.property_type) { :exempt } else { :active }
}

fn period_for(entry: Entry, law: Jurisdiction) -> Dormancy {
  property_type = entry.item.property_type
  law.dormancy.get(property_type)
    else fail MissingPeriod { jurisdiction: entry.jurisdiction, property_type }
}

// Each survivor's own notice about the entry's item.
fn notices_of(
  survivors: [ItemOwner],
  entry: Entry,
  last_interest: Date?,
  sent: SentLetters,
  rule: NoticeRule,
  report_due: Date,
) -> List<OwnerNotice> {
  claim if succeeds {
    result.size == survivors.size and every i, own in result {
      is_notice_for(survivors[i], own, entry, last_interest, sent, rule, report_due)
    }
  }

  survivors.map(survivor => {
    facts = NoticeFacts {
      held: entry.balance.held,
      report_due,
      letters: sent.standing(survivor.name, entry.item.id),
      last_interest,
      is_reachable: survivor.is_reachable,
    }

    notice = notice_of(facts, rule)
    OwnerNotice { owner: survivor.name, is_reachable: survivor.is_reachable, notice }
  })
}
