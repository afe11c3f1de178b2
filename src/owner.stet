// What an owner's events say about them. Clocks are worked out from this, and never from events.
part proofs/owner

import time { Date, days_between }
import ./book { Book }
import ./calendar { later }
import ./chronology { is_in_order }
import ./history {
  casts_doubt_on_death, death_date, first_mailing_after, history_of, is_slip, is_unreachable,
  item_owner_of, kind_in, last_activity_after, last_address, last_interest_given, last_interest_in,
  last_known_address, return_dates,
}
import ./interest { Interest, is_company_action, judge }
import ./item_owners { ItemOwner }
import ./policy { Kind }
import ./records { Address, Event, Item }

pub type Owner {
  pub readonly interest: Interest,
  pub readonly died_on: Date? = none,
  after_death: Interest,  // what would have been interest had they lived, which moves no clock
  pub readonly residence: Residence? = none,
  pub readonly mail_returned_on: List<Date> = [],  // slips too, since no mailing may move a clock
  mailed_again_on: Date? = none,  // the first mailing on a later day than the last of those
}

// The last known address, and when the company learned it.
pub data Residence { address: Address, since: Date }

// Sums up one owner's events, which are in order.
pub fn Owner.of(book: Book, events: [Event]) -> Owner {
  claim result.has_addresses_of(events)
  claim if is_in_order(events) { result.has_interest_of(events, book) }
  claim if is_in_order(events) { result.has_activity_of(events, book) }
  claim if is_in_order(events) { result.has_mailings_of(events) }

  var owner = Owner { interest: Interest.new(), after_death: Interest.new() }
  for done, event in events {
    invariant owner.died_on == death_date(events[..done])
    invariant if is_in_order(events) { owner.has_mailings_of(events[..done]) }
    invariant if is_in_order(events) {
      every id: Text {
        if kind_in(book, id) is some(kind) {
          owner.interest.last_shown(id, kind)
            == last_interest_given(death_date(events), id, book, events[..done])
        }
      }
    }

    invariant if is_in_order(events) {
      every id: Text {
        if kind_in(book, id) is some(kind) {
          owner.after_death.last_shown(id, kind)
            == last_activity_after(death_date(events), id, book, events[..done])
        }
      }
    }

    owner.record(book, event)
  }

  owner
}

// Sums up each owner who has any of these events.
pub fn owners_by_name(book: Book, events: [Event]) -> Map<Text, Owner> {
  proved require is_in_order(events)
  claim every name: Text {
    history = events.filter(event => event.owner == name)
    if result.get(name) is some(owner) { owner.sums_up(history, book) } else { history == [] }
  }

  var owners = Map<Text, Owner>()
  for name, history in events.group_by(event => event.owner) {
    owners[name] = Owner.of(book, history)
  }

  owners
}

fn Owner.record(edit self, book: Book, event: Event) {
  // The company's mailings and automatic postings leave no trace for a clock to see.
  claim if is_company_action(event.action) {
    identical(self, Owner { ..old self, mailed_again_on: @mailed_again_on })
  }

  // No sign of interest is lost, and nothing else passes for one.
  claim every id: Text {
    every kind: Kind {
      before = (old @interest).last_shown(id, kind)
      if judge(book, event, old @died_on) is :interest(reach) and reach.covers(id, kind) {
        @interest.last_shown(id, kind) == later(event.date, before)
      } else {
        @interest.last_shown(id, kind) == before
      }
    }
  }

  match judge(book, event, @died_on) {
    :interest(reach) => @interest.refresh(reach, event.date)
    :after_death(reach) => @after_death.refresh(reach, event.date)
    :company_action | :news_from_others => {}
  }

  if event.action.address() is some(address) {
    @residence = Residence { address, since: event.date }
  }

  if event.action is :returned_mail(_) {
    @mail_returned_on.push(event.date)
    @mailed_again_on = none
  }

  if event.action is :mailing(_)
      and @mailed_again_on is none
      and @mail_returned_on.last() is some(returned_on)
      and returned_on < event.date {
    @mailed_again_on = event.date
  }

  if event.action is :death and @died_on is none { @died_on = event.date }
}

pub fn Owner.as_item_owner(self, name: Str, item: Item, kind: Kind, today: Date) -> ItemOwner {
  ItemOwner {
    name,
    address: @residence?.address,
    is_reachable: @is_reachable(today),
    mail_returned_on: @mail_returned_on,
    died_on: @died_on,
    last_interest: @interest.last_shown(item.id, kind),
    has_activity_after_death: @has_activity_after_death(item, kind),
  }
}

// The book can't say where mail was sent. If it comes back within this many days of an address
// being recorded, it's taken to have gone to the one before.
const old_mail_days = 30

// A mailing that hasn't come back within this many days is taken to have arrived.
const delivery_days = 30

// The last return decides. If it's old mail or a slip, so is each one before it.
fn Owner.is_reachable(self, today: Date) -> Bool {
  residence = @residence else return false
  returned_on = @mail_returned_on.last() else return true
  days_between(residence.since, returned_on) <= old_mail_days
    or (@mailed_again_on is some(mailed_on) and days_between(mailed_on, today) > delivery_days)
}

// An event from before the item was opened wouldn't have refreshed it, even had the owner lived.
fn Owner.has_activity_after_death(self, item: Item, kind: Kind) -> Bool {
  @after_death.last_shown(item.id, kind) is some(active_on) and active_on >= item.opened_on
}

pub spec fn Owner.sums_up(self, history: [Event], book: Book) -> Bool {
  opaque
  @has_addresses_of(history)
    and @has_mailings_of(history)
    and @has_interest_of(history, book)
    and @has_activity_of(history, book)
}

pub spec fn Owner.has_addresses_of(self, history: [Event]) -> Bool {
  @mail_returned_on == return_dates(history) and match last_address(history) {
    none => @residence is none
    some(event) => event.action is :address_change(address) | :address_on_file(address)
      and @residence == Residence { address, since: event.date }
  }
}

pub spec fn Owner.has_mailings_of(self, history: [Event]) -> Bool {
  @mailed_again_on == first_mailing_after(@mail_returned_on.last(), history)
}

pub spec fn Owner.has_interest_of(self, history: [Event], book: Book) -> Bool {
  @died_on == death_date(history) and every id: Text {
    if kind_in(book, id) is some(kind) {
      @interest.last_shown(id, kind) == last_interest_in(id, book, history)
    }
  }
}

pub spec fn Owner.has_activity_of(self, history: [Event], book: Book) -> Bool {
  every id: Text {
    if kind_in(book, id) is some(kind) {
      @after_death.last_shown(id, kind)
        == last_activity_after(death_date(history), id, book, history)
    }
  }
}
