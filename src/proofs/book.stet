// Why the positions that a book keeps lead to just an owner's events.
part of book

spec fn positions_in(by_owner: Map<Text, List<Size>>, name: Text) -> [Size] {
  by_owner.get(name) else []
}

// Taking the events at just the positions that pass a test, in rising order, is a filter.
proof fn picking_is_filtering(events: [Event], positions: [Size], keep: fn(Event) -> Bool) {
  require positions.strictly_sorted((a, b) => a < b)
  require every at in positions { at < events.size and keep(events[at]) }
  require every at, event in events { not keep(event) or positions.has(at) }
  claim positions.map(at => events[at]) == events.filter(keep)

  if events.last() is some(last) {
    earlier = if keep(last) { positions[..positions.size - 1] } else { positions }
    picking_is_filtering(events[..events.size - 1], earlier, keep)
  }
}

proof fn narrowing_keeps_order(events: [Event], keep: fn(Event) -> Bool, today: Date) {
  claim in_order(events.filter(keep).filter(event => event.date <= today))
    == in_order(events.filter(event => event.date <= today)).filter(keep)

  filter_keeps_order(events.filter(event => event.date <= today), keep)
  filters_swap(events, keep, event => event.date <= today)
}
