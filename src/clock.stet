// When an item becomes dormant, if nothing else happens.
part clock_terms, proofs/clock

import time { Date }
import ./calendar { later, months_after }
import ./history { is_survivor, last_death_among, last_interest_among, survivors_among }
import ./item_owners { ItemOwner, last_death_of, last_interest_of }
import ./policy { Dormancy, Months }
import ./records { Item }

pub data DormancyClock { started_on: Date, dormant_on: Date }

// Returns none if the clock is waiting for mail to come back, and so hasn't started.
pub fn clock_of(item: Item, owners: [ItemOwner], rule: Dormancy) -> DormancyClock? {
  claim if succeeds and result is some(clock) {
    follows_silence(clock.dormant_on, item, owners, rule)
  }

  claim if succeeds and (rule.trigger is :silence or addressed_survivors(owners).size == 0) {
    result is not none
  }

  claim if succeeds and every owner in owners { owner.mail_returned_on.is_sorted() } {
    result == earliest_clock(item, rule, owners)
  }

  last_interest = last_interest_of(owners)
  quiet_since = later(item.payable_on, last_interest)
  triggered_on: Date? = match rule.trigger {
    :silence => quiet_since
    :returned_mail => end_of_waits(owners, item, last_interest, quiet_since)
  }

  usual = run_from(triggered_on, quiet_since, rule.months)
  after_death =
    run_from(last_death_of(owners), quiet_since, rule.months_after_death) else return usual
  if usual is some(clock) and clock.dormant_on <= after_death.dormant_on {
    usual
  } else {
    after_death
  }
}

fn run_from(trigger: Date?, quiet_since: Date, months: Months?) -> DormancyClock? {
  started_on = later(try trigger, quiet_since)
  DormancyClock { started_on, dormant_on: months_after(started_on, try months) }
}

// When the wait for each owner with an address had ended, or `quiet_since` if that's later. With
// nobody to send mail to, there's nothing to wait for.
fn end_of_waits(owners: [ItemOwner], item: Item, last_interest: Date?, quiet_since: Date) -> Date? {
  claim if every owner in owners { owner.mail_returned_on.is_sorted() } {
    result == last_wait_among(owners, owners, item, last_interest, quiet_since)
  }

  last_death = last_death_of(owners)
  var latest = quiet_since
  for owner in owners {
    if owner.address is none { continue }
    var ended_on = first_unanswered_return(owner, item, last_interest)

    // A survivor is waited for even if they have died, as a sole owner is.
    if not owner.survives(last_death) and owner.died_on is some(death) {
      ended_on = min(death, ended_on else death)
    }

    latest = later(try ended_on, latest)
  }

  latest
}

// The first return, so that more mailings which come back don't restart the clock.
fn first_unanswered_return(owner: ItemOwner, item: Item, last_interest: Date?) -> Date? {
  claim if owner.mail_returned_on.is_sorted() {
    result == first_return_since(item, last_interest, owner.mail_returned_on)
  }

  too_early = owner.mail_returned_on.partition_point(returned_on => {
    returned_on < item.opened_on or (last_interest is some(shown_on) and returned_on <= shown_on)
  })

  owner.mail_returned_on.get(too_early)
}

// Whatever period a policy sets after a death, an item is dormant no later than without one.
pub proof fn death_never_delays(item: Item, owners: [ItemOwner], rule: Dormancy) {
  claim if clock_of(item, owners, Dormancy { ..rule, months_after_death: none }) returns some(usual)
      and clock_of(item, owners, rule) returns found {
    found is some(clock) and clock.dormant_on <= usual.dormant_on
  }
}
