// Whether each of an item's survivors is owed a final letter, and which letter counts.
import time { Date, days_between }
import ./calendar { days_after }
import ./money { Amount }
import ./policy { NoticeRule }

pub type Notice =
  | unsent(send_from: Date, send_by: Date)
  | sent(sent_on: Date, ends_on: Date)
  | waived(Waiver)

pub type Waiver = small_balance | unreachable_owner

// One survivor's own notice about an item.
pub data OwnerNotice { owner: Text, is_reachable: Bool, notice: Notice }

// All that decides that notice.
pub data NoticeFacts {
  held: Amount,
  report_due: Date,
  letters: List<Date>,   // those sent since their latest address and the last handover, in order
  last_interest: Date?,  // from any of the item's owners
  is_reachable: Bool,
}

// The first letter that counts starts the period, so that a reminder doesn't restart it. It does so
// even where no letter was required, since the owner has been told that there's time to answer.
pub fn notice_of(facts: NoticeFacts, rule: NoticeRule) -> Notice {
  claim if succeeds {
    letters = facts.timely_letters(rule.window_days)
    result.follows(rule, letters, facts.held, facts.is_reachable, facts.report_due)
  }

  send_from = days_after(facts.report_due, -rule.window_days)
  if facts.letters.first_where(sent_on => sent_on >= send_from and not was_answered(sent_on, facts))
      is some(sent_on) {
    :sent(sent_on, days_after(sent_on, rule.days))
  } else if facts.held < rule.waived_below {
    :waived(:small_balance)
  } else if rule.waived_if_unreachable and not facts.is_reachable {
    :waived(:unreachable_owner)
  } else {
    :unsent(send_from, days_after(facts.report_due, -rule.days))
  }
}

fn was_answered(sent_on: Date, facts: NoticeFacts) -> Bool {
  facts.last_interest is some(shown_on) and shown_on >= sent_on
}

// An item's notice is that of the survivor who keeps it waiting longest.
pub fn longest_of(notices: [OwnerNotice]) -> Notice {
  require notices.size > 0
  claim result.is_longest_of(notices)

  var longest = notices[0].notice
  for own in notices {
    if own.notice.outlasts(longest) { longest = own.notice }
  }

  longest
}

fn Notice.outlasts(self, other: Notice) -> Bool {
  match (self, other) {
    (:waived(_), _) | (_, :unsent(_, _)) => false
    (:unsent(_, _), _) | (_, :waived(_)) => true
    (:sent(_, ends_on), :sent(_, other_ends_on)) => ends_on > other_ends_on
  }
}

internal spec fn Notice.is_longest_of(self, notices: [OwnerNotice]) -> Bool {
  (any own in notices { own.notice == self }) and every own in notices { @covers(own.notice) }
}

// An item with this notice can't be listed before the other has run.
spec fn Notice.covers(self, other: Notice) -> Bool {
  match other {
    :unsent(_, _) => self is :unsent(_, _)
    :sent(_, ends_on) => self is :unsent(_, _) or (self is :sent(_, end) and end >= ends_on)
    :waived(_) => true
  }
}

pub spec fn NoticeFacts.timely_letters(self, window_days: Int) -> [Date] {
  opaque
  @letters.filter(sent_on => {
    days_between(sent_on, @report_due) <= window_days
      and (@last_interest is not some(shown_on) or shown_on < sent_on)
  })
}

// The notice is just what the rule gives, if these are the letters that count.
internal spec fn Notice.follows(
  self,
  rule: NoticeRule,
  letters: [Date],
  held: Amount,
  is_reachable: Bool,
  report_due: Date,
) -> Bool {
  is_small = held < rule.waived_below
  is_lost = rule.waived_if_unreachable and not is_reachable
  match self {
    :sent(sent_on, ends_on) =>
      letters.first() == sent_on and days_between(sent_on, ends_on) == rule.days
    :waived(:small_balance) => letters.size == 0 and is_small
    :waived(:unreachable_owner) => letters.size == 0 and is_lost and not is_small
    :unsent(send_from, send_by) => letters.size == 0
      and not is_small
      and not is_lost
      and days_between(send_from, report_due) == rule.window_days
      and days_between(send_by, report_due) == rule.days
  }
}
