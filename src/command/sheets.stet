// Lays out what the library decided as rows and columns.
import csv
import time { Date }
import unclaimed { Effect, Entry, Event, Finding, Item, Letter, Money, Totals }
import unicode

pub data Sheet { headings: List<Text>, rows: List<Row> }

pub data Row {
  cells: List<Text>,
  has_list: Bool = false,  // whether a cell is a list that's separated by semicolons, as in ann;bo
}

pub fn Sheet.to_table(take self) -> Text {
  alignments = @headings.map(heading => alignment_of(heading))
  var lines: List<List<Text>> = [@headings]
  lines.reserve(@rows.size)
  for row in take @rows { lines.push(row.cells) }
  unicode.format_table(lines, alignments)
}

fn alignment_of(heading: Str) -> unicode.Align {
  if heading is "held" | "amount" { :right } else { :left }
}

pub fn Sheet.to_csv(self) -> Text {
  var text = ""
  add_csv_line(edit text, @headings)
  for row in @rows { row.add_csv(edit text) }
  text
}

// This marks any cell that a spreadsheet could run as a formula.
const spreadsheet = csv.Writer.for_people(',', line_ending: :lf)

fn add_csv_line(edit text: Text, cells: [Text]) {
  spreadsheet.append_to(edit text, writer => writer.write_row(cells))
}

// Any line with a semicolon gets quotes, since some spreadsheets start a new cell there. A row with
// a list can do without them if each of those cells would be left as it is.
fn Row.add_csv(self, edit text: Text) {
  if @has_list and is_safe_unquoted(@cells) {
    csv.add_exact_row(edit text, @cells, ',', :lf)
  } else {
    add_csv_line(edit text, @cells)
  }
}

fn is_safe_unquoted(cells: [Text]) -> Bool {
  pieces = cells.flat_map(cell => cell.split(';').map(piece => copy piece))
  var line = ""
  add_csv_line(edit line, pieces)
  line == pieces.join(",") + "\n"
}

// The most urgent items come first.
pub fn list_sheet(take entries: List<Entry>, today: Date) -> Sheet {
  entries.sort_by_int(entry => Int(entry.status))
  Sheet {
    headings: ["status", "item", "owner", "held", "jurisdiction", "dormant", "report", "note"],
    rows: entries.map(entry => list_row(entry, today)),
  }
}

fn list_row(entry: Entry, today: Date) -> Row {
  is_joint = entry.item.is_joint()
  cells: List<Text> = [
    entry.status.name,
    entry.item.id,
    if is_joint { entry.item.owners().join(";") } else { entry.item.owner },
    "{entry.balance.held}",
    // A closed item's money may have gone somewhere else, before its owner moved.
    if entry.status is :closed { "" } else { entry.jurisdiction },
    date_cell(entry.timeline?.clock.dormant_on),
    date_cell(entry.timeline?.report_due),
    note_on(entry, today),
  ]
  Row { cells, has_list: is_joint }
}

fn date_cell(date: Date?) -> Text {
  if date is some(day) { "{day}" } else { "" }
}

fn note_on(entry: Entry, today: Date) -> Text {
  note = timeline_note(entry, today)
  if entry.has_activity_after_death { "{note} (activity after death)" } else { note }
}

fn timeline_note(entry: Entry, today: Date) -> Text {
  timeline = entry.timeline
    else return if entry.status is :active { "no clock until mail comes back" } else { "" }
  var note: Text = match timeline.notice {
    :unsent(_, send_by) if entry.status is :needs_letter => if today <= send_by {
      "write by {send_by}"
    } else {
      "write now"
    }
    :unsent(send_from, _) => "write from {send_from}"
    :sent(_, ends_on) if today < ends_on => "notice ends {ends_on}"
    :sent(_, ends_on) => "notice ended {ends_on}"
    :waived(:small_balance) => "no letter: small balance"
    :waived(:unreachable_owner) => "no letter: no working address"
  }

  if entry.owed_letters().any(owed => not owed.is_reachable) { note += " (no working address)" }
  if timeline.report_due < today { note += " (overdue)" }
  note
}

pub fn letters_sheet(letters: [Letter]) -> Sheet {
  Sheet {
    headings: ["owner", "item", "held", "jurisdiction", "write_by", "note"],
    rows: letters.map(letter_row),
  }
}

fn letter_row(letter: Letter) -> Row {
  note = if letter.is_reachable { "" } else { "no working address" }
  (held, write_by) = ("{letter.held}", "{letter.write_by}")
  Row { cells: [letter.owner, letter.item, held, letter.jurisdiction, write_by, note] }
}

pub fn totals_sheet(totals: Totals) -> Sheet {
  var rows: List<Row> = [money_row("kept", totals.kept), money_row("returned", totals.returned)]
  for name, amount in totals.to_hand_over { rows.push(money_row("to_hand_over", amount, name)) }
  for name, amount in totals.handed_over { rows.push(money_row("handed_over", amount, name)) }
  rows.push(money_row("total", totals.sum()))
  Sheet { headings: ["money", "jurisdiction", "amount"], rows }
}

fn money_row(label: Str, amount: Money, jurisdiction: Str = "") -> Row {
  Row { cells: [label, jurisdiction, "{amount}"] }
}

// Only a joint item's sheet says whose each event is.
pub fn findings_sheet(findings: [Finding], item: Item) -> Sheet {
  Sheet {
    headings: finding_cells(item, "date", "owner", "event", "item", "refreshes"),
    rows: findings.map(finding => finding_row(finding, item)),
  }
}

fn finding_row(finding: Finding, item: Item) -> Row {
  Event { date, owner, action } = finding.event
  named = action.item() else ""
  Row { cells: finding_cells(item, "{date}", owner, action.name, named, describe(finding.effect)) }
}

inline fn finding_cells(
  item: Item,
  take date: Text,
  owner: Str,
  event: Str,
  named: Str,
  effect: Str,
) -> List<Text> {
  if item.is_joint() { [date, owner, event, named, effect] } else { [date, event, named, effect] }
}

table describe(effect: Effect) -> Str {
  :refreshes          => "yes"
  :interest_elsewhere => "no: it isn't about this item"
  :company_action     => "no: the company did it"
  :news_from_others   => "no: it didn't come from the owner"
  :after_death        => "no: the owner had died"
}
