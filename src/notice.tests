import ./fixtures { date }

const strict = NoticeRule { days: 60, window_days: 180 }
const lenient = NoticeRule { ..strict, waived_below: 50, waived_if_unreachable: true }

fn with_letters(letters: [Str]) -> NoticeFacts {
  NoticeFacts {
    held: 50,
    report_due: date("2026-10-31"),
    letters: letters.map(letter => date(letter)),
    last_interest: none,
    is_reachable: true,
  }
}

test "a letter counts from the day that the window opens" {
  expect notice_of(with_letters(["2026-05-03"]), strict)
    == :unsent(date("2026-05-04"), date("2026-09-01"))
  expect notice_of(with_letters(["2026-05-04"]), strict)
    == :sent(date("2026-05-04"), date("2026-07-03"))
}

test "a reminder doesn't restart the notice period" {
  expect notice_of(with_letters(["2026-06-01", "2026-07-01"]), strict)
    == :sent(date("2026-06-01"), date("2026-07-31"))
}

test "an answer calls for a new letter" {
  facts = with_letters(["2026-06-01"])
  expect notice_of(NoticeFacts { ..facts, last_interest: date("2026-06-01") }, strict)
    is :unsent(_, _)
}

test "a letter is only waived where the policy says so" {
  small = NoticeFacts { ..with_letters([]), held: 49.99 }
  lost = NoticeFacts { ..with_letters([]), is_reachable: false }
  expect notice_of(with_letters([]), lenient) is :unsent(_, _)
  expect notice_of(small, lenient) == :waived(:small_balance)
  expect notice_of(lost, lenient) == :waived(:unreachable_owner)
  expect notice_of(each(small, lost), strict) is :unsent(_, _)
}

test "a letter that wasn't required still gets its period" {
  facts = NoticeFacts { ..with_letters(["2026-06-01"]), held: 1, is_reachable: false }
  expect notice_of(facts, lenient) is :sent(_, _)
}
