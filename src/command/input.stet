// Reads a book from the text of its three files.
import csv
import json
import time { Date }
import unclaimed { Action, Address, Amount, Book, Event, Item, Policy, Refusal }

pub table File | file_name: Str {
  policy       | "policy.json"
  items        | "items.csv"
  events       | "events.csv"
}

pub data BadInput { file: File, problem: Text }

BadInput is Shown {
  fn text(self) -> Text { "{@file.file_name}: {@problem}" }
}

// What an event's jurisdiction cell says for an address that's in none of them.
const foreign = "foreign"

pub fn read_book(policy_json: Str, items_csv: Str, events_csv: Str) -> Book {
  var book = Book.new(read_policy(policy_json))
  for_each_row<ItemRow>(:items, items_csv, ["joint"], row => book.add_item(row.to_item()))
  for_each_row<EventRow>(:events, events_csv, [], row => book.add_event(row.to_event()))
  book
}

fn read_policy(text: Str) -> Policy {
  policy = json.decode_strict<Policy>(text) catch e {
    fail BadInput { file: :policy, problem: "{e}" }
  }

  if policy.jurisdictions.has(foreign) {
    fail BadInput { file: :policy, problem: "a jurisdiction can't be named {foreign}" }
  }

  policy
}

fn for_each_row<Row: csv.Csv + Owned>(
  file: File,
  text: Str,
  optional_columns: [Str],
  add: fn(take Row) fails Refusal | BadCell,
) {
  check_headings(file, text, optional_columns)
  var rows = csv.named_reader(text, ',') catch e { fail BadInput { file, problem: "{e}" } }

  // The header is checked even if there are no rows, or an empty file would pass for silence.
  for column in csv.column_names<Row>() {
    if not optional_columns.has(column) and not rows.names.any(name => name.trim() == column) {
      fail BadInput { file, problem: "there's no column named {column}" }
    }
  }

  {
    while next_row(edit rows) {
      if rows.row.all(cell => cell.is_blank()) { continue }
      add(rows.decode<Row>(csv.RecordOptions { allow_missing: optional_columns, trim_cells: true }))
    }
  } catch e {
    problem = match e {
      csv.ParseError(error) => "line {error.line}: {error.kind.message()}"
      LineBreak(error) => "{error}"
      csv.RecordError(error) => "line {error.line}: {describe_misfit(error)}"
      Refusal(refusal) => "line {rows.line}: {refusal.message}"
      BadCell(:missing(column)) => "line {rows.line}: this event needs its {column}"
      BadCell(:unused(column)) => "line {rows.line}: this event takes no {column}"
    }

    fail BadInput { file, problem }
  }
}

// They're read as a plain row here, since a named reader doesn't say which line they began on.
fn check_headings(file: File, text: Str, optional_columns: [Str]) {
  var headings = csv.reader(text, ',')
  _ = next_row(edit headings) catch e { fail BadInput { file, problem: "{e}" } }

  // A column that may be left out wouldn't be missed if its heading were a little off.
  for column in optional_columns {
    for heading in headings.row {
      if heading.lower_ascii().contains(column) and heading.trim_chars(cell_padding) != column {
        problem = "the heading \"{heading}\" has to be exactly {column}, or not contain that word"
        fail BadInput { file, problem }
      }
    }
  }
}

// Just what `trim_cells` drops. `trim` drops more, and would pass a heading that's then ignored.
const cell_padding = ascii_set(" \t")

data LineBreak { line: Int }  // where its row begins

LineBreak is Shown {
  fn text(self) -> Text {
    "line {@line}: a cell has a line break in it, perhaps from a stray quote"
  }
}

// A row is one line. CSV lets a quoted cell go on, but then two ditto marks swallow the rows
// between.
fn next_row(edit rows: csv.Reader) -> Bool {
  has_row = rows.next() catch e {
    // A row that went wrong on a later line had already run past its own.
    if e.line > rows.line { fail LineBreak { line: rows.line } }
    fail e
  }

  if has_row and rows.row.any(cell => cell.bytes.find_in(line_breaks) is not none) {
    fail LineBreak { line: rows.line }
  }

  has_row
}

const line_breaks = ascii_set("\r\n")

fn describe_misfit(error: csv.RecordError) -> Text {
  hint = if error.hint.is_empty() { "" } else { " ({error.hint})" }
  "{error.column}: {error.message}{hint}"
}

type BadCell = missing(column: Text) | unused(column: Text)
type Id = Text where not it.is_empty(), "can't be blank"

data ItemRow {
  item: Id,
  owner: Id,
  property_type: Id,
  amount: Amount,
  opened: Date,
  payable: Date?,
  joint: Text?,
}

ItemRow is csv.Csv { property_type as "type" }

fn ItemRow.to_item(self) -> Item {
  Item {
    id: @item,
    owner: @owner,
    property_type: @property_type,
    amount: @amount,
    opened_on: @opened,
    payable_on: @payable else @opened,
    joint: names_in(@joint else ""),
  }
}

fn names_in(cell: Str) -> List<Text> {
  if cell.is_blank() { [] } else { cell.split(';').map(name => copy name.trim()) }
}

data EventRow {
  date: Date,
  owner: Id,
  event: EventName,
  item: Text?,
  amount: Amount?,
  jurisdiction: Text?,
}

EventRow is csv.Csv

type EventName =
  | contact
  | estate_contact
  | address_change
  | deposit
  | withdrawal
  | mailing
  | final_letter
  | automatic_credit
  | automatic_payment
  | handover
  | address_on_file
  | returned_mail
  | death

// Each event takes the cells that it uses. One that's left over is refused, since it may be money
// or an address that the controller meant to record.
fn EventRow.to_event(take self) -> Event {
  action: Action = match @event {
    :contact => :contact(@item.take())
    :estate_contact => :estate_contact(@item.take())
    :address_change => :address_change(@take_address())
    :deposit => :deposit(@take_item(), @take_amount())
    :withdrawal => :withdrawal(@take_item(), @take_amount())
    :mailing => :mailing(@item.take())
    :final_letter => :final_letter(@take_item())
    :automatic_credit => :automatic_credit(@take_item(), @take_amount())
    :automatic_payment => :automatic_payment(@take_item(), @take_amount())
    :handover => :handover(@take_item(), @take_amount(), @take_jurisdiction())
    :address_on_file => :address_on_file(@take_address())
    :returned_mail => :returned_mail(@item.take())
    :death => :death
  }

  if @item is not none { fail BadCell.unused("item") }
  if @amount is not none { fail BadCell.unused("amount") }
  if @jurisdiction is not none { fail BadCell.unused("jurisdiction") }
  Event { date: @date, owner: @owner, action }
}

fn EventRow.take_item(edit self) -> Text { @item.take() else fail BadCell.missing("item") }
fn EventRow.take_amount(edit self) -> Amount { @amount.take() else fail BadCell.missing("amount") }

fn EventRow.take_jurisdiction(edit self) -> Text {
  @jurisdiction.take() else fail BadCell.missing("jurisdiction")
}

fn EventRow.take_address(edit self) -> Address {
  name = @take_jurisdiction()
  if name == foreign { :foreign } else { :within(name) }
}
