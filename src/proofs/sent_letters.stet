// How the next event changes which letters stand.
part of sent_letters

proof fn standing_letters_after(events: [Event], event: Event) {
  claim every owner: Text {
    every id: Text {
      before = standing_letters(owner, id, events)
      standing_letters(owner, id, events + [event])
        == if voids_letters_to(owner, id, event) {
          []
        } else if is_letter_to(owner, id, event) {
          before + [event.date]
        } else {
          before
        }
    }
  }
}
