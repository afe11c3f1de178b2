// What a clock should be, for the claims on `clock_of` and `review`. Nothing here runs, and it's
// kept apart from the code that it checks so that one slip can't change both.
part of clock

// Of the usual clock and the one that a death starts, the first to run out.
pub spec fn earliest_clock(item: Item, rule: Dormancy, owners: [ItemOwner]) -> DormancyClock? {
  opaque
  shown_on = last_interest_among(owners)
  quiet_since = max(item.payable_on, shown_on else item.payable_on)
  trigger: Date? = if rule.trigger is :silence {
    quiet_since
  } else {
    last_wait_among(owners, owners, item, shown_on, quiet_since)
  }

  usual = period_from(trigger, quiet_since, rule.months)
  after_death = period_from(last_death_among(owners), quiet_since, rule.months_after_death)
  match (usual, after_death) {
    (some(first), some(second)) if second.dormant_on < first.dormant_on => after_death
    (some(_), _) => usual
    (none, _) => after_death
  }
}

pub spec fn addressed_survivors(owners: [ItemOwner]) -> [ItemOwner] {
  survivors_among(owners).filter(survivor => survivor.address is not none)
}

// The latest of `start` and the ends of the waits for some of an item's owners, or none if one of
// those goes on.
pub spec fn last_wait_among(
  some_of: [ItemOwner],
  owners: [ItemOwner],
  item: Item,
  shown_on: Date?,
  start: Date,
) -> Date? {
  last = some_of.last() else return start
  others = try last_wait_among(some_of[..some_of.size - 1], owners, item, shown_on, start)
  if last.address is none { return others }
  max(others, try end_of_wait_for(last, owners, item, shown_on))
}

// A survivor's first return. For anyone else it's their death, unless that return was earlier.
spec fn end_of_wait_for(
  owner: ItemOwner,
  owners: [ItemOwner],
  item: Item,
  shown_on: Date?,
) -> Date? {
  returned_on = first_return_since(item, shown_on, owner.mail_returned_on)
  if is_survivor(owner, owners) { return returned_on }
  if returned_on is some(day) and owner.died_on is some(death) and day < death {
    day
  } else {
    owner.died_on
  }
}

spec fn first_return_since(item: Item, shown_on: Date?, returned_on: [Date]) -> Date? {
  returned_on.first_where(
    day => day >= item.opened_on and (shown_on is not some(shown) or shown < day)
  )
}

spec fn period_from(trigger: Date?, quiet_since: Date, months: Months?) -> DormancyClock? {
  started_on = max(try trigger, quiet_since)
  DormancyClock { started_on, dormant_on: try started_on.plus_months(try months) }
}

// By `date`, the item has been payable and its owners silent for a whole dormancy period. The
// period after a death will only do if they have all been dead for that long too.
pub spec fn follows_silence(date: Date, item: Item, owners: [ItemOwner], rule: Dormancy) -> Bool {
  quiet_since = later(item.payable_on, last_interest_among(owners))
  are_months_apart(quiet_since, date, rule.months)
    or (last_death_among(owners) is some(death)
      and rule.months_after_death is some(months)
      and are_months_apart(quiet_since, date, months)
      and are_months_apart(death, date, months))
}

// At least this many months lie between the dates. A month's last day completes it.
pub spec fn are_months_apart(start: Date, end: Date, months: Int) -> Bool {
  apart = (end.year - start.year) * 12 + end.month - start.month
  apart > months
    or (apart == months and end.day >= min(start.day, time.days_in_month(end.year, end.month)))
}
