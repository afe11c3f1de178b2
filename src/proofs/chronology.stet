// Why `in_order` is a stable sort.
part of chronology

spec fn is_earlier(a: Event, b: Event) -> Bool { a.date.day_number() < b.date.day_number() }

proof fn in_order_is_stable(events: [Event]) {
  claim keeps_ties(in_order(events), events, (a, b) => is_earlier(a, b))

  sources_are_right(events)
  sources_are_used_once(events)
  sources_rise_within_a_day(events)
  keeps_ties_by_indexes(in_order(events), events, sources(events), (a, b) => is_earlier(a, b))
}

// Where each event of `in_order(events)` was in `events`.
spec fn sources(events: [Event]) -> [Int] {
  claim result.size == events.size
  claim every source in result { 0 <= source < events.size }

  last = events.last() else return []
  others = sources(events[..events.size - 1])
  place = place_for(last.date, in_order(events[..events.size - 1]))
  others[..place] + [events.size - 1] + others[place..]
}

proof fn sources_are_right(events: [Event]) {
  claim every i in 0..events.size { in_order(events)[i] == events[sources(events)[i]] }

  if events.size > 0 { sources_are_right(events[..events.size - 1]) }
}

proof fn sources_are_used_once(events: [Event]) {
  claim every i in 0..events.size { sources(events).count_of(i) == 1 }

  if events.size > 0 { sources_are_used_once(events[..events.size - 1]) }
}

proof fn sources_rise_within_a_day(events: [Event]) {
  claim every j in 0..events.size {
    every i in 0..j {
      sources(events)[i] < sources(events)[j] or in_order(events)[i].date < in_order(events)[j].date
    }
  }

  if events.size > 0 { sources_rise_within_a_day(events[..events.size - 1]) }
}

// Leaving some events out doesn't change the order of the rest.
pub proof fn filter_keeps_order(events: [Event], keep: fn(Event) -> Bool) {
  claim in_order(events).filter(keep) == in_order(events.filter(keep))

  if events.last() is some(last) {
    rest = events[..events.size - 1]
    filter_keeps_order(rest, keep)
    filter_keeps_place(last, in_order(rest), keep)
  }
}

spec fn with_placed(event: Event, events: [Event]) -> [Event] {
  place = place_for(event.date, events)
  events[..place] + [event] + events[place..]
}

proof fn filter_keeps_place(event: Event, events: [Event], keep: fn(Event) -> Bool) {
  require is_in_order(events)
  claim with_placed(event, events).filter(keep)
    == if keep(event) { with_placed(event, events.filter(keep)) } else { events.filter(keep) }

  place = place_for(event.date, events)
  (earlier, later) = (events[..place].filter(keep), events[place..].filter(keep))
  prove events.filter(keep) == earlier + later
  prove every other in events[..place] { other.date <= event.date }
  place_is_between(event.date, earlier, later)
  prove with_placed(event, earlier + later) == earlier + [event] + later
}

proof fn place_is_between(date: Date, earlier: [Event], later: [Event]) {
  require every event in earlier { event.date <= date }
  require every event in later { event.date > date }
  claim place_for(date, earlier + later) == earlier.size
}
