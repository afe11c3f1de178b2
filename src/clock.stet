// When an item becomes dormant, if nothing else happens.
import time { Date }
import ./calendar { later, months_after }
import ./history { is_survivor, last_death_among, last_interest_among, survivors_among }
import ./item_owners { ItemOwner, last_death_of, last_interest_of }
import ./policy { Dormancy, Months }
import ./records { Item }

pub data DormancyClock { started_on: Date, dormant_on: Date }

// Returns none if the clock is waiting for mail to come back, and so hasn't started.
pub fn clock_of(item: Item, owners: [ItemOwner], rule: Dormancy) -> DormancyClock? {
  claim if succeeds and result is some(clock) {
    follows_silence(clock.dormant_on, item, owners, rule)
  }

  claim if succeeds and (rule.trigger is :silence or addressed_survivors(owners).size == 0) {
    result is not none
  }

  claim if succeeds and every owner in owners { owner.mail_returned_on.is_sorted() } {
    result == earliest_clock(item, rule, owners)
  }

  last_interest = last_interest_of(owners)
  quiet_since = later(item.payable_on, last_interest)
  triggered_on: Date? = match rule.trigger {
    :silence => quiet_since
    :returned_mail => end_of_waits(owners, item, last_interest, quiet_since)
  }

  usual = run_from(triggered_on, quiet_since, rule.months)
  after_death =
    run_from(last_death_of(owners), quiet_since, rule.months_after_death) else return usual
  if usual is some(clock) and clock.dormant_on <= after_death.dormant_on {
    usual
  } else {
    after_death
  }
}

fn run_from(trigger: Date?, quiet_since: Date, months: Months?) -> DormancyClock? {
  started_on = later(try trigger, quiet_since)
  DormancyClock { started_on, dormant_on: months_after(started_on, try months) }
}

// When the wait for each owner with an address had ended, or `quiet_since` if that's later. With
// nobody to send mail to, there's nothing to wait for.
fn end_of_waits(owners: [ItemOwner], item: Item, last_interest: Date?, quiet_since: Date) -> Date? {
  claim if every owner in owners { owner.mail_returned_on.is_sorted() } {
    result == last_wait_among(owners, owners, item, last_interest, quiet_since)
  }

  last_death = last_death_of(owners)
  var latest = quiet_since
  for owner in owners {
    if owner.address is none { continue }
    var ended_on = first_unanswered_return(owner, item, last_interest)

    // A survivor is waited for even if they have died, as a sole owner is.
    if not owner.survives(last_death) and owner.died_on is some(death) {
      ended_on = min(death, ended_on else death)
    }

    latest = later(try ended_on, latest)
  }

  latest
}

// The first return, so that more mailings which come back don't restart the clock.
fn first_unanswered_return(owner: ItemOwner, item: Item, last_interest: Date?) -> Date? {
  claim if owner.mail_returned_on.is_sorted() {
    result == first_return_since(item, last_interest, owner.mail_returned_on)
  }

  too_early = owner.mail_returned_on.partition_point(returned_on => {
    returned_on < item.opened_on or (last_interest is some(shown_on) and returned_on <= shown_on)
  })

  owner.mail_returned_on.get(too_early)
}

// Whatever period a policy sets after a death, an item is dormant no later than without one.
pub proof fn death_never_delays(item: Item, owners: [ItemOwner], rule: Dormancy) {
  claim if clock_of(item, owners, Dormancy { ..rule, months_after_death: none }) returns some(usual)
      and clock_of(item, owners, rule) returns found {
    found is some(clock) and clock.dormant_on <= usual.dormant_on
  }
}

// Whichever clock decides, each owner with an address had died or had mail come back by its start.
pub proof fn clock_outwaits(owner: ItemOwner, item: Item, rule: Dormancy, owners: [ItemOwner]) {
  require owners.has(owner), owner.address is not none, rule.trigger is :returned_mail
  claim if earliest_clock(item, rule, owners) is some(clock) {
    is_waited_out(owner, item, clock.started_on)
  }

  shown_on = last_interest_among(owners)
  quiet_since = max(item.payable_on, shown_on else item.payable_on)
  no_wait_is_skipped(owners, owners, item, shown_on, quiet_since)
}

proof fn no_wait_is_skipped(
  some_of: [ItemOwner],
  owners: [ItemOwner],
  item: Item,
  shown_on: Date?,
  start: Date,
) {
  claim if last_wait_among(some_of, owners, item, shown_on, start) is some(day) {
    every owner in some_of { owner.address is none or is_waited_out(owner, item, day) }
  }
}

pub spec fn is_waited_out(owner: ItemOwner, item: Item, day: Date) -> Bool {
  (owner.died_on is some(death) and death <= day)
    or any returned_on in owner.mail_returned_on { item.opened_on <= returned_on <= day }
}

// Of the usual clock and the one that a death starts, the first to run out.
pub spec fn earliest_clock(item: Item, rule: Dormancy, owners: [ItemOwner]) -> DormancyClock? {
  opaque
  shown_on = last_interest_among(owners)
  quiet_since = max(item.payable_on, shown_on else item.payable_on)
  trigger: Date? = if rule.trigger is :silence {
    quiet_since
  } else {
    last_wait_among(owners, owners, item, shown_on, quiet_since)
  }

  usual = period_from(trigger, quiet_since, rule.months)
  after_death = period_from(last_death_among(owners), quiet_since, rule.months_after_death)
  match (usual, after_death) {
    (some(first), some(second)) if second.dormant_on < first.dormant_on => after_death
    (some(_), _) => usual
    (none, _) => after_death
  }
}

pub spec fn addressed_survivors(owners: [ItemOwner]) -> [ItemOwner] {
  survivors_among(owners).filter(survivor => survivor.address is not none)
}

// The latest of `start` and the ends of the waits for some of an item's owners, or none if one of
// those goes on.
pub spec fn last_wait_among(
  some_of: [ItemOwner],
  owners: [ItemOwner],
  item: Item,
  shown_on: Date?,
  start: Date,
) -> Date? {
  last = some_of.last() else return start
  others = try last_wait_among(some_of[..some_of.size - 1], owners, item, shown_on, start)
  if last.address is none { return others }
  max(others, try end_of_wait_for(last, owners, item, shown_on))
}

// A survivor's first return. For anyone else it's their death, unless that return was earlier.
spec fn end_of_wait_for(
  owner: ItemOwner,
  owners: [ItemOwner],
  item: Item,
  shown_on: Date?,
) -> Date? {
  returned_on = first_return_since(item, shown_on, owner.mail_returned_on)
  if is_survivor(owner, owners) { return returned_on }
  if returned_on is some(day) and owner.died_on is some(death) and day < death {
    day
  } else {
    owner.died_on
  }
}

spec fn first_return_since(item: Item, shown_on: Date?, returned_on: [Date]) -> Date? {
  returned_on.first_where(
    day => day >= item.opened_on and (shown_on is not some(shown) or shown < day)
  )
}

spec fn period_from(trigger: Date?, quiet_since: Date, months: Months?) -> DormancyClock? {
  started_on = max(try trigger, quiet_since)
  DormancyClock { started_on, dormant_on: try started_on.plus_months(try months) }
}

// By `date`, the item has been payable and its owners silent for a whole dormancy period. The
// period after a death will only do if they have all been dead for that long too.
pub spec fn follows_silence(date: Date, item: Item, owners: [ItemOwner], rule: Dormancy) -> Bool {
  quiet_since = later(item.payable_on, last_interest_among(owners))
  are_months_apart(quiet_since, date, rule.months)
    or (last_death_among(owners) is some(death)
      and rule.months_after_death is some(months)
      and are_months_apart(quiet_since, date, months)
      and are_months_apart(death, date, months))
}

// At least this many months lie between the dates. A month's last day completes it.
pub spec fn are_months_apart(start: Date, end: Date, months: Int) -> Bool {
  apart = (end.year - start.year) * 12 + end.month - start.month
  apart > months
    or (apart == months and end.day >= min(start.day, time.days_in_month(end.year, end.month)))
}
