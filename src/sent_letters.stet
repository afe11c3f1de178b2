// Which of the final letters that were sent still stand: those that went to their owner's latest
// address, and that no handover has used up. Those that are still to send are in mailing_list.stet.
part proofs/sent_letters

import time { Date }
import ./book { Book }
import ./history { is_letter_to, is_owner, standing_letters, voids_letters_to }
import ./records { Event }

// Letters are kept out of the Owner, so that no clock can see them.
pub type SentLetters { by_owner: Map<Text, Map<Text, List<Date>>> = Map() }

// The events are in order. Dates alone couldn't say whether a letter came before or after a move or
// a handover on the same day.
pub fn SentLetters.of(book: Book, events: [Event]) -> SentLetters {
  claim result.sums_up(events, book)

  var letters = SentLetters {}
  for done, event in events {
    // The letters that stand after the events so far.
    invariant letters.sums_up(events[..done], book)

    letters.record(book, event)
    proof standing_letters_after(events[..done], event)
  }

  letters
}

// When the letters to this owner about this item went out, in order.
pub fn SentLetters.standing(self, owner: Str, item_id: Str) -> [Date] {
  by_item = @by_owner.get(owner) else return []
  by_item.get(item_id) else []
}

fn SentLetters.record(edit self, book: Book, event: Event) {
  claim every owner: Text {
    every id: Text {
      before = (old self).standing(owner, id)
      if is_owner(owner, id, book) {
        @standing(owner, id)
          == if voids_letters_to(owner, id, event) {
            []
          } else if is_letter_to(owner, id, event) {
            before + [event.date]
          } else {
            before
          }
      }
    }
  }

  if event.action.address() is not none { @by_owner.swap_remove(event.owner) }
  if event.action is :final_letter(id) {
    @by_owner.get_or_insert(event.owner, Map()).get_or_insert(id, []).push(event.date)
  }

  if event.action is :handover(id, _, _) { @use_up(id, book.items[id].owners()) }
}

fn SentLetters.use_up(edit self, item_id: Str, owners: [Text]) {
  claim every owner: Text {
    every id: Text {
      @standing(owner, id)
        == if id == item_id and owners.has(owner) { [] } else { (old self).standing(owner, id) }
    }
  }

  for done, name in owners {
    invariant every owner: Text {
      every id: Text {
        @standing(owner, id)
          == if id == item_id and owners[..done].has(owner) {
            []
          } else {
            (old self).standing(owner, id)
          }
      }
    }

    if edit @by_owner.get(name) is some(by_item) { by_item.swap_remove(item_id) }
  }
}

pub spec fn SentLetters.sums_up(self, events: [Event], book: Book) -> Bool {
  every owner: Text {
    every id: Text {
      if is_owner(owner, id, book) { @standing(owner, id) == standing_letters(owner, id, events) }
    }
  }
}
