// An item's owners, taken together: who survives, when any last showed interest, and whose address
// the money follows.
import time { Date }
import ./calendar { later }
import ./history { last_death_among, last_interest_among, rightful_jurisdiction, survivors_among }
import ./records { Address }

// One of an item's owners, with what their own events say about them and that item. It's worked out
// from their `Owner`, which covers all of their items.
pub data ItemOwner {
  name: Str,
  address: Address?,  // the last known
  is_reachable: Bool,
  mail_returned_on: [Date],
  died_on: Date?,
  last_interest: Date?,
  has_activity_after_death: Bool,
}

pub fn last_interest_of(owners: [ItemOwner]) -> Date? {
  claim result == last_interest_among(owners)

  var latest: Date? = none
  for owner in owners {
    if owner.last_interest is some(shown_on) { latest = later(shown_on, latest) }
  }

  latest
}

// Returns none while any of them lives.
pub fn last_death_of(owners: [ItemOwner]) -> Date? {
  claim result == last_death_among(owners)

  var latest: Date? = none
  for done, owner in owners {
    invariant every earlier in owners[..done] {
      earlier.died_on is some(death) and latest is some(last) and death <= last
    }

    invariant latest is none or any earlier in owners[..done] { earlier.died_on == latest }

    latest = later(try owner.died_on, latest)
  }

  latest
}

// A survivor is an owner who lives, or if all have died, one who died last. `last_death` comes from
// `last_death_of`, so while anyone lives it's none, and equals `died_on` for just the living.
pub fn ItemOwner.survives(self, last_death: Date?) -> Bool { @died_on == last_death }

pub fn survivors_of(owners: [ItemOwner]) -> List<ItemOwner> {
  claim result == survivors_among(owners)

  last_death = last_death_of(owners)
  owners.filter(owner => owner.survives(last_death))
}

// The jurisdiction that receives the item. An address still decides that after mail to it has come
// back.
pub fn jurisdiction_of(owners: [ItemOwner], home: Str) -> Text {
  claim result == rightful_jurisdiction(owners, home)

  // The address of someone who has died never takes the money away from a living owner's.
  claim if any owner in owners { owner.died_on is none and owner.address is not none } {
    any owner in owners {
      owner.died_on is none and match owner.address {
        some(:within(name)) => result == name
        some(:foreign) => result == home
        none => false
      }
    }
  }

  last_death = last_death_of(owners)
  followed = owners.first_where(owner => owner.address is not none and owner.survives(last_death))
    else owners.first_where(owner => owner.address is not none)
  if followed?.address is some(:within(name)) { name } else { home }
}
