// Whether an item's owner is owed a final letter, and which letter counts.
import time { Date, days_between }
import ./calendar { days_after }
import ./history { gives_address, letters_since_handover, standing_letters }
import ./money { Amount }
import ./policy { NoticeRule }
import ./records { Event }

pub type Notice =
  | unsent(send_from: Date, send_by: Date)
  | sent(sent_on: Date, ends_on: Date)
  | waived(Waiver)

pub type Waiver = small_balance | unreachable_owner

// All that decides an item's notice.
pub data NoticeFacts {
  held: Amount,
  report_due: Date,
  letters: List<Date>,  // its final letters since the latest address and handover, in order
  last_interest: Date?,
  is_reachable: Bool,
}

// The first letter that counts starts the period, so that a reminder doesn't restart it. It does so
// even where no letter was required, since the owner has been told that there's time to answer.
pub fn notice_of(facts: NoticeFacts, rule: NoticeRule) -> Notice {
  claim if succeeds and result is :sent(sent_on, ends_on) {
    facts.letters.has(sent_on)
      and days_between(sent_on, ends_on) == rule.days
      and days_between(sent_on, facts.report_due) <= rule.window_days
      and (facts.last_interest is not some(shown_on) or shown_on < sent_on)
  }

  claim if succeeds and result is :waived(_) {
    facts.held < rule.waived_below or (rule.waived_if_unreachable and not facts.is_reachable)
  }

  claim if succeeds {
    letters = facts.timely_letters(rule.window_days)
    result.follows(rule, letters, facts.held, facts.is_reachable, facts.report_due)
  }

  send_from = days_after(facts.report_due, -rule.window_days)
  if facts.letters.first_where(sent_on => sent_on >= send_from and not was_answered(sent_on, facts))
      is some(sent_on) {
    :sent(sent_on, days_after(sent_on, rule.days))
  } else if facts.held < rule.waived_below {
    :waived(:small_balance)
  } else if rule.waived_if_unreachable and not facts.is_reachable {
    :waived(:unreachable_owner)
  } else {
    :unsent(send_from, days_after(facts.report_due, -rule.days))
  }
}

fn was_answered(sent_on: Date, facts: NoticeFacts) -> Bool {
  facts.last_interest is some(shown_on) and shown_on >= sent_on
}

// The dates of the final letters that went to an owner's latest address, and that no handover has
// used up. Their events are in order. Dates alone couldn't say whether a letter came before or
// after a move or a handover on the same day.
pub fn letters_by_item(events: [Event]) -> Map<Text, List<Date>> {
  claim every id: Text { (result.get(id) else []) == standing_letters(id, events) }

  var letters = Map<Text, List<Date>>()
  moved_at = events.find_last_where(event => event.action.address() is not none) else 0
  prove moved_at == (events.find_last_where(event => gives_address(event.action)) else 0)
  recent = events[moved_at..]
  for done, event in recent {
    invariant every id: Text {
      (letters.get(id) else []) == letters_since_handover(id, recent[..done])
    }

    if event.action is :final_letter(id) { letters.get_or_insert(id, []).push(event.date) }
    if event.action is :handover(id, _, _) { letters.swap_remove(id) }
  }

  letters
}

pub spec fn NoticeFacts.timely_letters(self, window_days: Int) -> [Date] {
  opaque
  @letters.filter(sent_on => {
    days_between(sent_on, @report_due) <= window_days
      and (@last_interest is not some(shown_on) or shown_on < sent_on)
  })
}

// The notice is just what the rule gives, if these are the letters that count.
internal spec fn Notice.follows(
  self,
  rule: NoticeRule,
  letters: [Date],
  held: Amount,
  is_reachable: Bool,
  report_due: Date,
) -> Bool {
  is_small = held < rule.waived_below
  is_lost = rule.waived_if_unreachable and not is_reachable
  match self {
    :sent(sent_on, ends_on) =>
      letters.first() == sent_on and days_between(sent_on, ends_on) == rule.days
    :waived(:small_balance) => letters.size == 0 and is_small
    :waived(:unreachable_owner) => letters.size == 0 and is_lost and not is_small
    :unsent(send_from, send_by) => letters.size == 0
      and not is_small
      and not is_lost
      and days_between(send_from, report_due) == rule.window_days
      and days_between(send_by, report_due) == rule.days
  }
}
