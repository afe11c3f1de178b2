// Decides when owners must be contacted, and which jurisdiction receives their unclaimed money.
// Fill a `Book`, and pass it to `review` or `explain`. README.md has the rules, and an example.

pub module

import time { Date }
import ./src/balance
import ./src/book as books
import ./src/calendar
import ./src/clock
import ./src/explain as explaining
import ./src/mailing_list
import ./src/money
import ./src/notice
import ./src/policy
import ./src/records
import ./src/review as reviewing
import ./src/status
import ./src/totals

// Returns an entry for each item that had been opened by `today`. Later events are left out.
pub fn review(book: Book, today: Date) -> List<Entry> fails Unreviewable {
  reviewing.review(book, today)
}

// Adds up the entries of one review.
pub fn totals_of(entries: [Entry]) -> Totals { totals.totals_of(entries) }

// Lists the final letters that a review calls for, by owner and then in the items' order.
pub fn letters_of(entries: [Entry]) -> List<Letter> { mailing_list.letters_of(entries) }

// Says why each of its owners' events so far did or didn't refresh an item.
pub fn explain(book: Book, item_id: Str, today: Date) -> List<Finding> fails NoSuchItem {
  explaining.explain(book, item_id, today)
}

pub type Money = money.Money
pub type Amount = money.Amount

// The controller's policy. It can be read from JSON.
pub type Policy = policy.Policy
pub type Kind = policy.Kind
pub type Jurisdiction = policy.Jurisdiction
pub type AnnualDay = calendar.AnnualDay
pub type NoticeRule = policy.NoticeRule
pub type Dormancy = policy.Dormancy
pub type Trigger = policy.Trigger
pub type Months = policy.Months
pub type Days = policy.Days

// The company's records.
pub type Book = books.Book
pub type Item = records.Item
pub type Event = records.Event
pub type Action = records.Action
pub type Address = records.Address

// What the library decides.
pub type Entry = reviewing.Entry
pub type Status = status.Status
pub type Balance = balance.Balance
pub type Handover = balance.Handover
pub type Timeline = status.Timeline
pub type DormancyClock = clock.DormancyClock
pub type Notice = notice.Notice
pub type OwnerNotice = notice.OwnerNotice
pub type Waiver = notice.Waiver
pub type Totals = totals.Totals
pub type Letter = mailing_list.Letter
pub type Finding = explaining.Finding
pub type Effect = explaining.Effect

// Why it may refuse.
pub type Refusal = books.Refusal
pub type Unreviewable = reviewing.Unreviewable
pub type Reason = reviewing.Reason
pub type Overdrawn = balance.Overdrawn
pub type MissingPeriod = reviewing.MissingPeriod
pub type NoSuchItem = explaining.NoSuchItem
