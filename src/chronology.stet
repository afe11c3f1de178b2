// The order in which events happened: by date, and within a day, in the order that they were given.
part proofs/chronology

import time { Date }
import ./records { Event }

pub fn put_in_order(edit events: List<Event>) {
  claim events == in_order(old events)

  events.sort_by_int(event => event.date.day_number())
  proof in_order_is_stable(old events)
  proof stable_sorts_agree(events, in_order(old events), old events, (a, b) => is_earlier(a, b))
}

pub spec fn is_in_order(events: [Event]) -> Bool { events.sorted((a, b) => a.date < b.date) }

// Each event goes after all those given before it, apart from any with a later date.
pub spec fn in_order(events: [Event]) -> [Event] {
  claim result.size == events.size and is_permutation(result, events)
  claim is_in_order(result)

  last = events.last() else return []
  others = in_order(events[..events.size - 1])
  place = place_for(last.date, others)
  others[..place] + [last] + others[place..]
}

spec fn place_for(date: Date, events: [Event]) -> Int {
  claim 0 <= result <= events.size
  claim every i in result..events.size { events[i].date > date }
  claim result == 0 or events[result - 1].date <= date

  if events.last() is some(last) and last.date > date {
    place_for(date, events[..events.size - 1])
  } else {
    events.size
  }
}
