// Reads a book from the text of its three files.
import csv
import json
import time { Date }
import unclaimed { Action, Address, Amount, Book, Event, Item, Policy, Refusal }
import ./csv_file { BadLine, decode_row, next_filled_row, read_headings }

pub table File | file_name: Str {
  policy       | "policy.json"
  items        | "items.csv"
  events       | "events.csv"
}

pub data BadInput { file: File, problem: Text }

BadInput is Shown {
  fn text(self) -> Text { "{@file.file_name}: {@problem}" }
}

// What an event's jurisdiction cell says for an address that's in none of them.
const foreign = "foreign"

pub fn read_book(policy_json: Str, items_csv: Str, events_csv: Str) -> Book {
  var book = Book.new(read_policy(policy_json))
  for_each_row<ItemRow>(:items, items_csv, ["joint"], row => book.add_item(row.to_item()))
  for_each_row<EventRow>(:events, events_csv, [], row => book.add_event(row.to_event()))
  book
}

fn read_policy(text: Str) -> Policy {
  policy = json.decode_strict<Policy>(text) catch e {
    fail BadInput { file: :policy, problem: "{e}" }
  }

  if policy.jurisdictions.has(foreign) {
    fail BadInput { file: :policy, problem: "a jurisdiction can't be named {foreign}" }
  }

  policy
}

// Passes each of a file's rows to `add`. A mistake is reported with its file, and any line.
fn for_each_row<Row: csv.Csv + Owned>(
  file: File,
  text: Str,
  optional_columns: [Str],
  add: fn(take Row) fails Refusal | BadCell,
) {
  {
    var rows = read_headings(text, csv.column_names<Row>(), optional_columns)
    while next_filled_row(edit rows) {
      row = decode_row<Row>(rows, optional_columns)
      add(row) catch e {
        problem = match e {
          Refusal(refusal) => refusal.message
          BadCell(cell) => cell.message()
        }

        fail BadLine { line: rows.line, problem }
      }
    }
  } catch e {
    fail BadInput { file, problem: "{e}" }
  }
}

type BadCell = missing(column: Text) | unused(column: Text)

fn BadCell.message(self) -> Text {
  match self {
    :missing(column) => "this event needs its {column}"
    :unused(column) => "this event takes no {column}"
  }
}

type Id = Text where not it.is_empty(), "can't be blank"

data ItemRow {
  item: Id,
  owner: Id,
  property_type: Id,
  amount: Amount,
  opened: Date,
  payable: Date?,
  joint: Text?,
}

ItemRow is csv.Csv { property_type as "type" }

fn ItemRow.to_item(self) -> Item {
  Item {
    id: @item,
    owner: @owner,
    property_type: @property_type,
    amount: @amount,
    opened_on: @opened,
    payable_on: @payable else @opened,
    joint: names_in(@joint else ""),
  }
}

fn names_in(cell: Str) -> List<Text> {
  if cell.is_blank() { [] } else { cell.split(';').map(name => copy name.trim()) }
}

data EventRow {
  date: Date,
  owner: Id,
  event: EventName,
  item: Text?,
  amount: Amount?,
  jurisdiction: Text?,
}

EventRow is csv.Csv

type EventName =
  | contact
  | estate_contact
  | address_change
  | deposit
  | withdrawal
  | mailing
  | final_letter
  | automatic_credit
  | automatic_payment
  | handover
  | address_on_file
  | returned_mail
  | death

// Each event takes the cells that it uses. One that's left over is refused, since it may be money
// or an address that the controller meant to record.
fn EventRow.to_event(take self) -> Event {
  action: Action = match @event {
    :contact => :contact(@item.take())
    :estate_contact => :estate_contact(@item.take())
    :address_change => :address_change(@take_address())
    :deposit => :deposit(@take_item(), @take_amount())
    :withdrawal => :withdrawal(@take_item(), @take_amount())
    :mailing => :mailing(@item.take())
    :final_letter => :final_letter(@take_item())
    :automatic_credit => :automatic_credit(@take_item(), @take_amount())
    :automatic_payment => :automatic_payment(@take_item(), @take_amount())
    :handover => :handover(@take_item(), @take_amount(), @take_jurisdiction())
    :address_on_file => :address_on_file(@take_address())
    :returned_mail => :returned_mail(@item.take())
    :death => :death
  }

  if @item is not none { fail BadCell.unused("item") }
  if @amount is not none { fail BadCell.unused("amount") }
  if @jurisdiction is not none { fail BadCell.unused("jurisdiction") }
  Event { date: @date, owner: @owner, action }
}

fn EventRow.take_item(edit self) -> Text { @item.take() else fail BadCell.missing("item") }
fn EventRow.take_amount(edit self) -> Amount { @amount.take() else fail BadCell.missing("amount") }

fn EventRow.take_jurisdiction(edit self) -> Text {
  @jurisdiction.take() else fail BadCell.missing("jurisdiction")
}

fn EventRow.take_address(edit self) -> Address {
  name = @take_jurisdiction()
  if name == foreign { :foreign } else { :within(name) }
}
