// Whether an item's owner is owed a final letter, and which letter counts.
import time { Date, days_between }
import ./calendar { days_after }
import ./money { Amount }
import ./policy { NoticeRule }

pub type Notice =
  | unsent(send_from: Date, send_by: Date)
  | sent(sent_on: Date, ends_on: Date)
  | waived(Waiver)

pub type Waiver = small_balance | unreachable_owner

// All that decides an item's notice.
pub data NoticeFacts {
  held: Amount,
  report_due: Date,
  letters: List<Date>,  // when final letters about the item went out, in order
  last_interest: Date?,
  address_since: Date?,
  is_reachable: Bool,
}

// The first letter that counts starts the period, so that a reminder doesn't restart it. It does so
// even where no letter was required, since the owner has been told that there's time to answer.
pub fn notice_of(facts: NoticeFacts, rule: NoticeRule) -> Notice {
  claim if succeeds and result is :sent(sent_on, ends_on) {
    facts.letters.has(sent_on)
      and days_between(sent_on, ends_on) == rule.days
      and days_between(sent_on, facts.report_due) <= rule.window_days
      and (facts.last_interest is not some(shown_on) or shown_on < sent_on)
      and (facts.address_since is not some(moved_on) or moved_on <= sent_on)
  }

  claim if succeeds and result is :waived(_) {
    facts.held < rule.waived_below or (rule.waived_if_unreachable and not facts.is_reachable)
  }

  send_from = days_after(facts.report_due, -rule.window_days)
  if facts.letters.first_where(sent_on => sent_on >= send_from and is_current(sent_on, facts))
      is some(sent_on) {
    :sent(sent_on, days_after(sent_on, rule.days))
  } else if facts.held < rule.waived_below {
    :waived(:small_balance)
  } else if rule.waived_if_unreachable and not facts.is_reachable {
    :waived(:unreachable_owner)
  } else {
    :unsent(send_from, days_after(facts.report_due, -rule.days))
  }
}

// A letter is spent once the owner has shown interest, or turns out to live somewhere else.
fn is_current(sent_on: Date, facts: NoticeFacts) -> Bool {
  was_answered = facts.last_interest is some(shown_on) and shown_on >= sent_on
  has_moved = facts.address_since is some(moved_on) and moved_on > sent_on
  not was_answered and not has_moved
}
