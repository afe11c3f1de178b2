// Whom to write to.
import time { Date }
import ./book { Book }
import ./money { Amount }
import ./review { Entry, review }

// A final letter that a survivor is owed, and that can go out now.
pub data Letter {
  owner: Text,
  item: Text,
  held: Amount,  // the item's whole balance
  jurisdiction: Text,
  write_by: Date,  // the last day that leaves a whole notice period before the report
  is_reachable: Bool,
}

// The letters go by owner, in the order of character codes, and then in the entries' order.
pub fn letters_of(entries: [Entry]) -> List<Letter> {
  claim is_permutation(result, entries.flat_map(entry => letters_about(entry)))
  claim result.sorted((a, b) => a.owner < b.owner)

  var letters = entries.flat_map(entry => letters_about(entry))
  letters.sort_by(letter => letter.owner[..])
  letters
}

fn letters_about(entry: Entry) -> List<Letter> {
  entry.owed_letters().filter_map(owed => {
    :unsent(_, write_by) = owed.notice else return none
    Letter {
      owner: owed.owner,
      item: entry.item.id,
      held: entry.balance.held,
      jurisdiction: entry.jurisdiction,
      write_by,
      is_reachable: owed.is_reachable,
    }
  })
}

// An item needs a letter just when the mailing list has one for it.
pub proof fn letters_match_the_statuses(book: Book, today: Date) {
  claim if review(book, today) returns entries {
    every entry in entries {
      (entry.status is :needs_letter)
        == any letter in letters_of(entries) { letter.item == entry.item.id }
    }
  }
}
