// Facts about filtering events twice, which several proofs use.
import ../records { Event }

pub proof fn filters_swap(events: [Event], one: fn(Event) -> Bool, other: fn(Event) -> Bool) {
  claim events.filter(one).filter(other) == events.filter(other).filter(one)
}

pub proof fn narrower_filter_decides(
  events: [Event],
  wide: fn(Event) -> Bool,
  narrow: fn(Event) -> Bool,
) {
  require every event in events { wide(event) or not narrow(event) }
  claim events.filter(wide).filter(narrow) == events.filter(narrow)
}
