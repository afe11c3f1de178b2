// Why no jurisdiction or clock depends on whether an owner is reachable. The rule on company
// actions needs this, since a mailing can show a slip and so make its owner reachable. That's the
// only thing about an ItemOwner that the company's actions can change.
import time { Date }
import ../clock { earliest_clock, last_wait_among }
import ../history {
  is_survivor, last_death_among, last_interest_among, rightful_jurisdiction, survivors_among,
}
import ../item_owners { ItemOwner }
import ../policy { Dormancy, Policy }
import ../records { Item }
import ../review { rightful_clock }

// The same owners, with their reachability wiped out. Two lists of owners that differ in nothing
// else become equal, and so give the same answer to any rule that ignores it.
pub spec fn all_reachable(owners: [ItemOwner]) -> [ItemOwner] {
  owners.map(owner => ItemOwner { ..owner, is_reachable: true })
}

pub proof fn dates_ignore_reachability(item: Item, policy: Policy, owners: [ItemOwner]) {
  claim rightful_jurisdiction(all_reachable(owners), policy.home)
    == rightful_jurisdiction(owners, policy.home)
  claim rightful_clock(item, policy, all_reachable(owners)) == rightful_clock(item, policy, owners)

  rules_ignore_reachability(owners, policy.home)
  if policy.jurisdictions.get(rightful_jurisdiction(owners, policy.home)) is some(law)
      and law.dormancy.get(item.property_type) is some(rule) {
    clock_ignores_reachability(item, rule, owners)
  }
}

proof fn rules_ignore_reachability(owners: [ItemOwner], home: Text) {
  spec others = all_reachable(owners)
  claim survivors_among(others) == all_reachable(survivors_among(owners))
  claim last_death_among(others) == last_death_among(owners)
  claim last_interest_among(others) == last_interest_among(owners)
  claim rightful_jurisdiction(others, home) == rightful_jurisdiction(owners, home)

  filter_ignores_reachability(
    owners,
    owner => is_survivor(owner, others),
    owner => is_survivor(owner, owners),
  )
  first_address_ignores_reachability(owners)
  first_address_ignores_reachability(survivors_among(owners))
}

proof fn filter_ignores_reachability(
  owners: [ItemOwner],
  keep: fn(ItemOwner) -> Bool,
  kept: fn(ItemOwner) -> Bool,
) {
  require every owner in owners {
    keep(ItemOwner { ..owner, is_reachable: true }) == kept(owner)
  }

  claim all_reachable(owners).filter(keep) == all_reachable(owners.filter(kept))

  if owners.size > 0 {
    filter_ignores_reachability(owners[..owners.size - 1], keep, kept)
  }
}

proof fn first_address_ignores_reachability(owners: [ItemOwner]) {
  claim all_reachable(owners).first_where(owner => owner.address is not none)?.address
    == owners.first_where(owner => owner.address is not none)?.address
}

proof fn clock_ignores_reachability(item: Item, rule: Dormancy, owners: [ItemOwner]) {
  claim earliest_clock(item, rule, all_reachable(owners)) == earliest_clock(item, rule, owners)

  rules_ignore_reachability(owners, "")
  shown_on = last_interest_among(owners)
  quiet_since = max(item.payable_on, shown_on else item.payable_on)
  waits_ignore_reachability(owners, owners, item, shown_on, quiet_since)
}

proof fn waits_ignore_reachability(
  some_of: [ItemOwner],
  owners: [ItemOwner],
  item: Item,
  shown_on: Date?,
  start: Date,
) {
  claim last_wait_among(all_reachable(some_of), all_reachable(owners), item, shown_on, start)
    == last_wait_among(some_of, owners, item, shown_on, start)
}
