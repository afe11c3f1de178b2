// When an item becomes dormant, if nothing else happens.
import time { Date }
import ./calendar { later, months_after }
import ./owner { Owner }
import ./policy { Dormancy, Kind, Months }
import ./records { Item }

pub data DormancyClock { started_on: Date, dormant_on: Date }

// Returns none if the clock is waiting for mail to come back, and so hasn't started.
pub fn clock_of(item: Item, kind: Kind, owner: Owner, rule: Dormancy) -> DormancyClock? {
  claim if succeeds and result is some(clock) {
    follows_silence(clock.dormant_on, item, kind, owner, rule)
  }

  claim if succeeds and (rule.trigger is :silence or owner.residence is none) { result is not none }

  claim if succeeds and owner.mail_returned_on.is_sorted() {
    shown_on = owner.interest.last_shown(item.id, kind)
    has_address = owner.residence is not none
    result
      == earliest_clock(item, rule, shown_on, owner.died_on, has_address, owner.mail_returned_on)
  }

  last_interest = owner.interest.last_shown(item.id, kind)
  quiet_since = later(item.payable_on, last_interest)
  triggered_on: Date? = match rule.trigger {
    :silence => quiet_since
    :returned_mail if owner.residence is none => quiet_since  // There's nowhere to send any.
    :returned_mail => first_unanswered_return(owner, item, last_interest)
  }

  usual = run_from(triggered_on, quiet_since, rule.months)
  after_death = run_from(owner.died_on, quiet_since, rule.months_after_death) else return usual
  if usual is some(clock) and clock.dormant_on <= after_death.dormant_on {
    usual
  } else {
    after_death
  }
}

fn run_from(trigger: Date?, quiet_since: Date, months: Months?) -> DormancyClock? {
  started_on = later(try trigger, quiet_since)
  DormancyClock { started_on, dormant_on: months_after(started_on, try months) }
}

// The first return, so that more mailings which come back don't restart the clock.
fn first_unanswered_return(owner: Owner, item: Item, last_interest: Date?) -> Date? {
  claim if owner.mail_returned_on.is_sorted() {
    result == first_return_since(item, last_interest, owner.mail_returned_on)
  }

  too_early = owner.mail_returned_on.partition_point(returned_on => {
    returned_on < item.opened_on or (last_interest is some(shown_on) and returned_on <= shown_on)
  })

  owner.mail_returned_on.get(too_early)
}

// Whatever period a policy sets after a death, an item is dormant no later than without one.
pub proof fn death_never_delays(item: Item, kind: Kind, owner: Owner, rule: Dormancy) {
  claim if clock_of(item, kind, owner, Dormancy { ..rule, months_after_death: none }) returns some(
    usual
  ) and clock_of(item, kind, owner, rule) returns found {
    found is some(clock) and clock.dormant_on <= usual.dormant_on
  }
}

// Of the usual clock and the one that a death starts, the first to run out.
pub spec fn earliest_clock(
  item: Item,
  rule: Dormancy,
  shown_on: Date?,
  died_on: Date?,
  has_address: Bool,
  returned_on: [Date],
) -> DormancyClock? {
  opaque
  quiet_since = max(item.payable_on, shown_on else item.payable_on)
  unanswered = first_return_since(item, shown_on, returned_on)
  trigger: Date? = if rule.trigger is :silence or not has_address {
    quiet_since
  } else {
    unanswered
  }

  usual = period_from(trigger, quiet_since, rule.months)
  after_death = period_from(died_on, quiet_since, rule.months_after_death)
  match (usual, after_death) {
    (some(first), some(second)) if second.dormant_on < first.dormant_on => after_death
    (some(_), _) => usual
    (none, _) => after_death
  }
}

spec fn first_return_since(item: Item, shown_on: Date?, returned_on: [Date]) -> Date? {
  returned_on.first_where(
    day => day >= item.opened_on and (shown_on is not some(shown) or shown < day)
  )
}

spec fn period_from(trigger: Date?, quiet_since: Date, months: Months?) -> DormancyClock? {
  started_on = max(try trigger, quiet_since)
  DormancyClock { started_on, dormant_on: try started_on.plus_months(try months) }
}

// By `date`, the item has been payable and its owner silent for a whole dormancy period. The period
// after a death will only do if the owner has also been dead for that long.
pub spec fn follows_silence(
  date: Date,
  item: Item,
  kind: Kind,
  owner: Owner,
  rule: Dormancy,
) -> Bool {
  quiet_since = later(item.payable_on, owner.interest.last_shown(item.id, kind))
  are_months_apart(quiet_since, date, rule.months)
    or (owner.died_on is some(death)
      and rule.months_after_death is some(months)
      and are_months_apart(quiet_since, date, months)
      and are_months_apart(death, date, months))
}

// At least this many months lie between the dates. A month's last day completes it.
pub spec fn are_months_apart(start: Date, end: Date, months: Int) -> Bool {
  apart = (end.year - start.year) * 12 + end.month - start.month
  apart > months
    or (apart == months and end.day >= min(start.day, time.days_in_month(end.year, end.month)))
}
