// Says, for an auditor, why each of an owner's events did or didn't refresh an item.
import time { Date }
import ./book { Book }
import ./history { death_date, history_of, shows_interest }
import ./interest { judge }
import ./owner { Owner }
import ./records { Event }

pub type Effect = refreshes | interest_elsewhere | company_action | news_from_others | after_death
pub data Finding { event: Event, effect: Effect }
pub data NoSuchItem { id: Text }

NoSuchItem is Shown {
  fn text(self) -> Text { "there's no item {@id}" }
}

pub fn explain(book: Book, item_id: Str, today: Date) -> List<Finding> {
  claim fails == not book.items.has(item_id)

  // Every event of the owner's is shown, and those marked as refreshing are the ones a review
  // counts.
  claim if succeeds and book.items.get(item_id) is some(item) {
    history = history_of(item.owner, book, today)
    result.map(finding => finding.event) == history and every finding in result {
      (finding.effect is :refreshes)
        == (finding.event.date >= item.opened_on
          and shows_interest(finding.event, item_id, book, death_date(history)))
    }
  }

  item = book.items.get(item_id) else fail NoSuchItem { id: item_id }
  kind = book.kind_of(item_id)
  events = book.events_through(today).filter(event => event.owner == item.owner)
  died_on = Owner.of(book, events).died_on

  events.map(event => {
    effect: Effect = match judge(book, event, died_on) {
      :interest(reach) if reach.covers(item_id, kind) and event.date >= item.opened_on => :refreshes
      :interest(_) => :interest_elsewhere
      :company_action => :company_action
      :news_from_others => :news_from_others
      :after_death(_) => :after_death
    }

    Finding { event, effect }
  })
}
