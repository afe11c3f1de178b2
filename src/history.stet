// What an owner's history says, in the words of README.md and NOTES.md. Only claims use this. It
// calls none of the code that decides these things, so that one slip can't change both.
import time { Date, days_between }
import ./book { Book }
import ./chronology { in_order, is_in_order }
import ./item_owners { ItemOwner }
import ./policy { Kind }
import ./records { Action, Address, Event, Item }

// The book's events up to the end of `today`, in order.
pub spec fn past_of(book: Book, today: Date) -> [Event] {
  opaque

  claim is_in_order(result) and result.size <= book.events.size

  in_order(book.events.filter(event => event.date <= today))
}

// The owner's events up to the end of `today`, in order.
pub spec fn history_of(owner: Str, book: Book, today: Date) -> [Event] {
  claim is_in_order(result) and result.size <= book.events.size

  past_of(book, today).filter(event => event.owner == owner)
}

pub spec fn owners_of(item: Item) -> [Text] { [item.owner] + item.joint }

pub spec fn is_owner(name: Text, item_id: Str, book: Book) -> Bool {
  book.items.get(item_id) is some(item) and owners_of(item).has(name)
}

// Each of the item's owners, in the order named, as their own history alone shows them.
pub spec fn item_owners_of(item: Item, book: Book, today: Date) -> [ItemOwner] {
  owners_of(item).map(name => item_owner_of(name, item, book, today))
}

pub spec fn item_owner_of(name: Text, item: Item, book: Book, today: Date) -> ItemOwner {
  opaque
  history = history_of(name, book, today)
  ItemOwner {
    name,
    address: last_known_address(history),
    is_reachable: not is_unreachable(history, today),
    mail_returned_on: return_dates(history),
    died_on: death_date(history),
    last_interest: last_interest_in(item.id, book, history),
    has_activity_after_death: casts_doubt_on_death(item, book, history),
  }
}

pub spec fn survivors_among(owners: [ItemOwner]) -> [ItemOwner] {
  owners.filter(owner => is_survivor(owner, owners))
}

// This owner lives, or nobody outlived them.
pub spec fn is_survivor(owner: ItemOwner, owners: [ItemOwner]) -> Bool {
  died_on = owner.died_on else return true
  every other in owners { other.died_on is some(death) and death <= died_on }
}

pub spec fn last_death_among(owners: [ItemOwner]) -> Date? {
  survivors_among(owners).first()?.died_on
}

pub spec fn last_interest_among(owners: [ItemOwner]) -> Date? {
  claim every owner in owners {
    if owner.last_interest is some(shown_on) { result is some(latest) and shown_on <= latest }
  }

  claim result is none or any owner in owners { owner.last_interest == result }

  last = try owners.last()
  earlier = last_interest_among(owners[..owners.size - 1])
  shown_on = last.last_interest else return earlier
  max(shown_on, earlier else shown_on)
}

pub spec fn rightful_jurisdiction(owners: [ItemOwner], home: Text) -> Text {
  followed = survivors_among(owners).first_where(owner => owner.address is not none)
    else owners.first_where(owner => owner.address is not none)
  if followed?.address is some(:within(name)) { name } else { home }
}

pub spec fn gives_address(action: Action) -> Bool {
  action is :address_change(_) | :address_on_file(_)
}

pub spec fn hands_over(action: Action, item_id: Str) -> Bool {
  action is :handover(id, _, _) and id == item_id
}

pub spec fn last_address(history: [Event]) -> Event? {
  history.filter(event => gives_address(event.action)).last()
}

pub spec fn last_known_address(history: [Event]) -> Address? {
  event = try last_address(history)
  if event.action is :address_change(address) | :address_on_file(address) { address } else { none }
}

pub spec fn return_dates(history: [Event]) -> [Date] {
  claim result.size <= history.size
  claim if is_in_order(history) { result.sorted((a, b) => a < b) }

  history.filter(event => event.action is :returned_mail(_)).map(event => event.date)
}

pub spec fn is_unreachable(history: [Event], today: Date) -> Bool {
  address = last_address(history) else return true
  any event in history {
    event.action is :returned_mail(_)
      and days_between(address.date, event.date) > 30
      and not is_slip(event.date, history, today)
  }
}

// A later mailing has been out for more than 30 days, and nothing came back in them.
pub spec fn is_slip(returned_on: Date, history: [Event], today: Date) -> Bool {
  any mailing in history {
    mailing.action is :mailing(_)
      and returned_on < mailing.date
      and days_between(mailing.date, today) > 30
      and every event in history {
        not (event.action is :returned_mail(_)
          and 0 <= days_between(mailing.date, event.date) <= 30)
      }
  }
}

pub spec fn first_mailing_after(returned_on: Date?, history: [Event]) -> Date? {
  day = try returned_on
  history.first_where(event => event.action is :mailing(_) and day < event.date)?.date
}

pub spec fn is_letter_to(owner: Str, item_id: Str, event: Event) -> Bool {
  event.owner == owner and event.action is :final_letter(id) and id == item_id
}

// The event is a new address for this owner, or a handover of the item under any name.
pub spec fn voids_letters_to(owner: Str, item_id: Str, event: Event) -> Bool {
  (event.owner == owner and gives_address(event.action)) or hands_over(event.action, item_id)
}

// This event of the book's past is a final letter to the owner about the item. None of the item's
// owners has answered it, this one hasn't moved since, and none of the item has been handed over.
pub spec fn is_open_letter(at: Int, owner: Str, item: Item, book: Book, today: Date) -> Bool {
  past = past_of(book, today)
  letter = past.get(at) else return false
  is_letter_to(owner, item.id, letter)
    and is_unanswered(letter.date, item, book, today)
    and every later in at..past.size { not voids_letters_to(owner, item.id, past[later]) }
}

pub spec fn is_unanswered(sent_on: Date, item: Item, book: Book, today: Date) -> Bool {
  opaque
  every owner in owners_of(item) {
    history = history_of(owner, book, today)
    every event in history {
      if shows_interest(event, item.id, book, death_date(history)) { event.date < sent_on }
    }
  }
}

pub spec fn letters_that_count(
  owner: Str,
  item: Item,
  book: Book,
  today: Date,
  report_due: Date,
  window_days: Int,
) -> [Date] {
  opaque
  standing_letters(owner, item.id, past_of(book, today)).filter(sent_on => {
    days_between(sent_on, report_due) <= window_days and is_unanswered(sent_on, item, book, today)
  })
}

// The dates of the final letters to the owner about the item, since the last event that voids them.
pub spec fn standing_letters(owner: Str, item_id: Str, past: [Event]) -> [Date] {
  voided_at = past.find_last_where(event => voids_letters_to(owner, item_id, event)) else 0
  past[voided_at..].filter(event => is_letter_to(owner, item_id, event)).map(event => event.date)
}

pub spec fn death_date(history: [Event]) -> Date? {
  history.first_where(event => event.action is :death)?.date
}

pub spec fn last_interest_in(item_id: Str, book: Book, history: [Event]) -> Date? {
  last_interest_given(death_date(history), item_id, book, history)
}

pub spec fn last_interest_given(
  died_on: Date?,
  item_id: Str,
  book: Book,
  history: [Event],
) -> Date? {
  history.filter(event => shows_interest(event, item_id, book, died_on)).last()?.date
}

pub spec fn shows_interest(event: Event, item_id: Str, book: Book, died_on: Date?) -> Bool {
  is_alive = died_on is not some(death) or event.date <= death
  match event.action {
    :contact(some(named)) | :deposit(named, _) | :withdrawal(named, _) =>
      is_alive and are_linked(named, item_id, book)
    :contact(none) | :address_change(_) => is_alive and is_account(item_id, book)
    :estate_contact(some(named)) => are_linked(named, item_id, book)
    :estate_contact(none) => is_account(item_id, book)
    else => false
  }
}

// The event would have shown interest in the item, had it not come after the owner's death.
pub spec fn is_activity_after_death(
  event: Event,
  item_id: Str,
  book: Book,
  died_on: Date?,
) -> Bool {
  shows_interest(event, item_id, book, none) and not shows_interest(event, item_id, book, died_on)
}

pub spec fn last_activity_after(
  died_on: Date?,
  item_id: Str,
  book: Book,
  history: [Event],
) -> Date? {
  history.filter(event => is_activity_after_death(event, item_id, book, died_on)).last()?.date
}

pub spec fn casts_doubt_on_death(item: Item, book: Book, history: [Event]) -> Bool {
  opaque
  any event in history {
    event.date >= item.opened_on
      and is_activity_after_death(event, item.id, book, death_date(history))
  }
}

spec fn are_linked(named: Str, item_id: Str, book: Book) -> Bool {
  named == item_id or (is_account(item_id, book) and kind_in(book, named) == kind_in(book, item_id))
}

spec fn is_account(item_id: Str, book: Book) -> Bool {
  kind_in(book, item_id) is some(:deposit | :credit)
}

pub spec fn kind_in(book: Book, item_id: Str) -> Kind? {
  item = try book.items.get(item_id)
  book.policy.property_types.get(item.property_type)
}
