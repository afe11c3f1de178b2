// Why a clock that has run out has waited for silence, and for every owner who has an address.
part of clock

pub proof fn clock_follows_silence(item: Item, rule: Dormancy, owners: [ItemOwner], today: Date) {
  claim if earliest_clock(item, rule, owners) is some(clock) and clock.dormant_on <= today {
    follows_silence(today, item, owners, rule)
  }
}

// Whichever clock decides, each owner with an address had died or had mail come back by its start.
pub proof fn clock_outwaits(owner: ItemOwner, item: Item, rule: Dormancy, owners: [ItemOwner]) {
  require owners.has(owner), owner.address is not none, rule.trigger is :returned_mail
  claim if earliest_clock(item, rule, owners) is some(clock) {
    is_waited_out(owner, item, clock.started_on)
  }

  shown_on = last_interest_among(owners)
  quiet_since = max(item.payable_on, shown_on else item.payable_on)
  no_wait_is_skipped(owners, owners, item, shown_on, quiet_since)
}

proof fn no_wait_is_skipped(
  some_of: [ItemOwner],
  owners: [ItemOwner],
  item: Item,
  shown_on: Date?,
  start: Date,
) {
  claim if last_wait_among(some_of, owners, item, shown_on, start) is some(day) {
    every owner in some_of { owner.address is none or is_waited_out(owner, item, day) }
  }
}

pub spec fn is_waited_out(owner: ItemOwner, item: Item, day: Date) -> Bool {
  (owner.died_on is some(death) and death <= day)
    or any returned_on in owner.mail_returned_on { item.opened_on <= returned_on <= day }
}
