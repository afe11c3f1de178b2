// Which events show an owner's interest, and which of their items each one refreshes.
import time { Date }
import ./book { Book }
import ./calendar { later }
import ./history { is_activity_after_death, kind_in, shows_interest }
import ./policy { Kind }
import ./records { Action, Event }

pub type Verdict =
  | interest(Reach)
  | company_action
  | news_from_others
  | after_death(Reach)  // It was done in the owner's name, but can't have been the owner.

// The items that a sign of interest refreshes: the one it names, and all of the owner's deposits,
// credits or both. A check has to be named, since an owner who's in touch may not know of it.
pub data Reach { item: Text?, deposits: Bool, credits: Bool }

pub fn Reach.covers(self, item_id: Str, kind: Kind) -> Bool {
  @item == item_id or (kind is :deposit and @deposits) or (kind is :credit and @credits)
}

pub fn judge(book: Book, event: Event, died_on: Date?) -> Verdict {
  claim if is_company_action(event.action) { result is :company_action }
  claim every id: Text {
    if kind_in(book, id) is some(kind) {
      (result is :interest(reach) and reach.covers(id, kind))
        == shows_interest(event, id, book, died_on)
    }
  }

  claim every id: Text {
    if kind_in(book, id) is some(kind) {
      (result is :after_death(reach) and reach.covers(id, kind))
        == is_activity_after_death(event, id, book, died_on)
    }
  }

  match event.action {
    :contact(_) | :address_change(_) | :deposit(_, _) | :withdrawal(_, _) => {
      if died_on is some(death) and death < event.date {
        return :after_death(reach_of(book, event.action))
      }

      :interest(reach_of(book, event.action))
    }
    :estate_contact(_) => :interest(reach_of(book, event.action))
    :mailing(_) | :final_letter(_) | :handover(_, _, _) => :company_action
    :automatic_credit(_, _) | :automatic_payment(_, _) => :company_action
    :address_on_file(_) | :returned_mail(_) | :death => :news_from_others
  }
}

fn reach_of(book: Book, action: Action) -> Reach {
  item = action.item() else return Reach { item: none, deposits: true, credits: true }
  kind = book.kind_of(item)
  Reach { item, deposits: kind is :deposit, credits: kind is :credit }
}

// When an owner last showed interest in each of their items.
pub type Interest {
  in_item: Map<Text, Date> = Map(),
  in_deposits: Date? = none,
  in_credits: Date? = none,
}

pub fn Interest.new() -> Interest { Interest {} }

pub fn Interest.last_shown(self, item_id: Str, kind: Kind) -> Date? {
  in_kind: Date? = match kind {
    :check => none
    :deposit => @in_deposits
    :credit => @in_credits
  }

  if @in_item.get(item_id) is some(named_on) { later(named_on, in_kind) } else { in_kind }
}

pub fn Interest.refresh(edit self, reach: Reach, date: Date) {
  // The items that it covers are refreshed, and no others.
  claim every id: Text {
    every kind: Kind {
      before = (old self).last_shown(id, kind)
      if reach.covers(id, kind) {
        @last_shown(id, kind) == later(date, before)
      } else {
        @last_shown(id, kind) == before
      }
    }
  }

  if reach.item is some(item) { @in_item[item] = later(date, @in_item.get(item)) }
  if reach.deposits { @in_deposits = later(date, @in_deposits) }
  if reach.credits { @in_credits = later(date, @in_credits) }
}

pub spec fn is_company_action(action: Action) -> Bool {
  action is :mailing(_) | :final_letter(_) | :automatic_credit(_, _) | :automatic_payment(_, _)
}
