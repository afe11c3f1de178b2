// Says, for an auditor, why each event of an item's owners did or didn't refresh it.
part proofs/explain

import time { Date }
import ./book { Book }
import ./history { death_date, history_of, owners_of, past_of, shows_interest }
import ./interest { judge }
import ./owner { owners_by_name }
import ./proofs/filters { narrower_filter_decides }
import ./records { Event, Item }

pub type Effect = refreshes | interest_elsewhere | company_action | news_from_others | after_death
pub data Finding { event: Event, effect: Effect }
pub data NoSuchItem { id: Text }

NoSuchItem is Shown {
  fn text(self) -> Text { "there's no item {@id}" }
}

pub fn explain(book: Book, item_id: Str, today: Date) -> List<Finding> {
  claim fails == not book.items.has(item_id)

  // Every event of each owner's is shown, and those marked as refreshing are the ones a review
  // counts.
  claim if succeeds and book.items.get(item_id) is some(item) {
    events = past_of(book, today).filter(event => owners_of(item).has(event.owner))
    result.map(finding => finding.event) == events and every finding in result {
      died_on = death_date(history_of(finding.event.owner, book, today))
      (finding.effect is :refreshes)
        == (finding.event.date >= item.opened_on
          and shows_interest(finding.event, item_id, book, died_on))
    }
  }

  item = book.items.get(item_id) else fail NoSuchItem { id: item_id }
  kind = book.kind_of(item_id)
  events = book.events_of(item.owners(), today)
  owners = owners_by_name(book, events)

  prove events == past_of(book, today).filter(event => owners_of(item).has(event.owner))
  prove every event in events {
    owners.get(event.owner) is some(owner)
      and owner.died_on == death_date(history_of(event.owner, book, today))
  } by {
    history_is_kept(event.owner, item, book, today)
  }

  var findings = List<Finding>()
  findings.reserve(events.size)
  for event in take events {
    effect: Effect = match judge(book, event, owners[event.owner].died_on) {
      :interest(reach) if reach.covers(item_id, kind) and event.date >= item.opened_on => :refreshes
      :interest(_) => :interest_elsewhere
      :company_action => :company_action
      :news_from_others => :news_from_others
      :after_death(_) => :after_death
    }

    findings.push(Finding { event, effect })
  }

  findings
}
