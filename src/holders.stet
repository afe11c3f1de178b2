// An item's owners, taken together: who survives, when any last showed interest, and whose address
// the money follows.
import time { Date }
import ./calendar { later }
import ./history { last_death_among, last_interest_among, rightful_jurisdiction, survivors_among }
import ./records { Address }

// One of an item's owners, with what their own events say about them and that item.
pub data Holder {
  name: Text,
  address: Address?,  // the last known
  is_reachable: Bool,
  mail_returned_on: [Date],
  died_on: Date?,
  last_interest: Date?,
  has_activity_after_death: Bool,
}

pub fn last_interest_of(holders: [Holder]) -> Date? {
  claim result == last_interest_among(holders)

  var latest: Date? = none
  for holder in holders {
    if holder.last_interest is some(shown_on) { latest = later(shown_on, latest) }
  }

  latest
}

// Returns none while any of them lives.
pub fn last_death_of(holders: [Holder]) -> Date? {
  claim result == last_death_among(holders)

  var latest: Date? = none
  for done, holder in holders {
    invariant every earlier in holders[..done] {
      earlier.died_on is some(death) and latest is some(last) and death <= last
    }

    invariant latest is none or any earlier in holders[..done] { earlier.died_on == latest }

    latest = later(try holder.died_on, latest)
  }

  latest
}

// Those who live, or if all have died, those who died last.
pub fn survivors_of(holders: [Holder]) -> List<Holder> {
  claim result == survivors_among(holders)

  last_death = last_death_of(holders)
  holders.filter(holder => holder.died_on == last_death)
}

// The jurisdiction that receives the item. An address still decides that after mail to it has come
// back.
pub fn jurisdiction_of(holders: [Holder], home: Str) -> Text {
  claim result == rightful_jurisdiction(holders, home)

  // The address of someone who has died never takes the money away from a living owner's.
  claim if any holder in holders { holder.died_on is none and holder.address is not none } {
    any holder in holders {
      holder.died_on is none and match holder.address {
        some(:within(name)) => result == name
        some(:foreign) => result == home
        none => false
      }
    }
  }

  last_death = last_death_of(holders)
  followed = holders.first_where(
    holder => holder.address is not none and holder.died_on == last_death
  ) else holders.first_where(holder => holder.address is not none)
  if followed?.address is some(:within(name)) { name } else { home }
}
