// Whom to write to.
import time { Date }
import ./book { Book }
import ./money { Amount }
import ./notice { OwnerNotice }
import ./review { Entry, review }

// A final letter that a survivor is owed, and that can go out now.
pub data Letter {
  owner: Text,
  item: Text,
  held: Amount,  // the item's whole balance
  jurisdiction: Text,
  write_by: Date,  // the last day that leaves a whole notice period before the report
  is_reachable: Bool,
}

// The letters go by owner, in the order of character codes, and then in the entries' order.
pub fn letters_of(entries: [Entry]) -> List<Letter> {
  claim every letter in result {
    any entry in entries { is_called_for(letter, entry) }
  }

  claim every entry in entries { has_all_letters(result, entry) }
  claim result.sorted((a, b) => a.owner < b.owner)

  var letters = List<Letter>()
  for done, entry in entries {
    invariant every earlier in entries[..done] { has_all_letters(letters, earlier) }

    letters.append(letters_about(entry))
  }

  letters.sort_by(letter => letter.owner[..])
  letters
}

fn letters_about(entry: Entry) -> List<Letter> {
  claim every letter in result { is_called_for(letter, entry) }
  claim has_all_letters(result, entry)

  entry.owed_letters().filter_map(owed => {
    :unsent(_, write_by) = owed.notice else return none
    Letter {
      owner: owed.owner,
      item: entry.item.id,
      held: entry.balance.held,
      jurisdiction: entry.jurisdiction,
      write_by,
      is_reachable: owed.is_reachable,
    }
  })
}

spec fn is_called_for(letter: Letter, entry: Entry) -> Bool {
  any own in entry.notices { is_letter_for(letter, own, entry) }
}

spec fn has_all_letters(letters: [Letter], entry: Entry) -> Bool {
  every own in entry.notices {
    if entry.status is :needs_letter and own.notice is :unsent(_, _) {
      any letter in letters { is_letter_for(letter, own, entry) }
    }
  }
}

spec fn is_letter_for(letter: Letter, own: OwnerNotice, entry: Entry) -> Bool {
  entry.status is :needs_letter
    and own.notice is :unsent(_, send_by)
    and (letter.owner, letter.is_reachable, letter.write_by)
      == (own.owner, own.is_reachable, send_by)
    and (letter.item, letter.held, letter.jurisdiction)
      == (entry.item.id, entry.balance.held, entry.jurisdiction)
}

// Rule "The mailing list". An item needs a letter just when the mailing list has one for it.
pub proof fn letters_match_the_statuses(book: Book, today: Date) {
  claim if review(book, today) returns entries {
    every entry in entries {
      (entry.status is :needs_letter)
        == any letter in letters_of(entries) { letter.item == entry.item.id }
    }
  }

  if review(book, today) returns entries {
    prove every entry in entries { book.items.get(entry.item.id) == entry.item }
    prove every j in 0..entries.size {
      every i in 0..j { entries[i].item.id != entries[j].item.id }
    }

    prove every entry in entries {
      if entry.status is :needs_letter {
        any own in entry.notices { own.notice is :unsent(_, _) }
      }
    }
  }
}
