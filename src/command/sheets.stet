// Lays out what the library decided as rows and columns.
import csv
import time { Date }
import unclaimed { Effect, Entry, Finding, Item, Letter, Totals }
import unicode

pub data Sheet {
  headings: List<Text>,
  rows: List<List<Text>>,
  joint_rows: Set<Int> = Set(),  // the positions of those that name several owners, as ann;bo
}

pub fn Sheet.to_table(take self) -> Text {
  alignments = @headings.map(heading => alignment_of(heading))
  @rows.insert(0, @headings)
  unicode.format_table(@rows, alignments)
}

fn alignment_of(heading: Str) -> unicode.Align {
  if heading is "held" | "amount" { :right } else { :left }
}

pub fn Sheet.to_csv(self) -> Text {
  var writer = spreadsheet_writer(), text = ""
  writer.write_row(@headings)
  for at, row in @rows {
    if @joint_rows.has(at) and is_safe_unquoted(row) {
      text += writer.take_text()
      csv.add_exact_row(edit text, row, ',', :lf)
    } else {
      writer.write_row(row)
    }
  }

  text + writer.take_text()
}

fn spreadsheet_writer() -> csv.Writer { csv.Writer.for_people(',', line_ending: :lf) }

// The writer quotes any row with a semicolon, since some spreadsheets start a new cell there. A
// joint item's row can do without that if the writer would leave each of those cells as it is.
fn is_safe_unquoted(row: [Text]) -> Bool {
  cells = row.flat_map(cell => cell.split(';').map(piece => copy piece))
  var writer = spreadsheet_writer()
  writer.write_row(cells)
  writer.take_text() == cells.join(",") + "\n"
}

// The most urgent items come first.
pub fn list_sheet(take entries: List<Entry>, today: Date) -> Sheet {
  entries.sort_by_int(entry => Int(entry.status))
  var joint_rows = Set<Int>()
  for at, entry in entries {
    if entry.item.is_joint() { _ = joint_rows.add(at) }
  }

  Sheet {
    headings: ["status", "item", "owner", "held", "jurisdiction", "dormant", "report", "note"],
    rows: entries.map(entry => list_row(entry, today)),
    joint_rows,
  }
}

fn list_row(entry: Entry, today: Date) -> List<Text> {
  [
    entry.status.name,
    entry.item.id,
    entry.item.owners().join(";"),
    "{entry.balance.held}",
    // A closed item's money may have gone somewhere else, before its owner moved.
    if entry.status is :closed { "" } else { entry.jurisdiction },
    date_cell(entry.timeline?.clock.dormant_on),
    date_cell(entry.timeline?.report_due),
    note_on(entry, today),
  ]
}

fn date_cell(date: Date?) -> Text {
  if date is some(day) { "{day}" } else { "" }
}

fn note_on(entry: Entry, today: Date) -> Text {
  note = timeline_note(entry, today)
  if entry.has_activity_after_death { "{note} (activity after death)" } else { note }
}

fn timeline_note(entry: Entry, today: Date) -> Text {
  timeline = entry.timeline
    else return if entry.status is :active { "no clock until mail comes back" } else { "" }
  var note: Text = match timeline.notice {
    :unsent(_, send_by) if entry.status is :needs_letter => if today <= send_by {
      "write by {send_by}"
    } else {
      "write now"
    }
    :unsent(send_from, _) => "write from {send_from}"
    :sent(_, ends_on) if today < ends_on => "notice ends {ends_on}"
    :sent(_, ends_on) => "notice ended {ends_on}"
    :waived(:small_balance) => "no letter: small balance"
    :waived(:unreachable_owner) => "no letter: no working address"
  }

  if entry.owed_letters().any(owed => not owed.is_reachable) { note += " (no working address)" }
  if timeline.report_due < today { note += " (overdue)" }
  note
}

pub fn letters_sheet(letters: [Letter]) -> Sheet {
  Sheet {
    headings: ["owner", "item", "held", "jurisdiction", "write_by", "note"],
    rows: letters.map(letter_row),
  }
}

fn letter_row(letter: Letter) -> List<Text> {
  note = if letter.is_reachable { "" } else { "no working address" }
  [letter.owner, letter.item, "{letter.held}", letter.jurisdiction, "{letter.write_by}", note]
}

pub fn totals_sheet(totals: Totals) -> Sheet {
  var rows: List<List<Text>> = [
    ["kept", "", "{totals.kept}"],
    ["returned", "", "{totals.returned}"],
  ]
  for name, amount in totals.to_hand_over { rows.push(["to_hand_over", name, "{amount}"]) }
  for name, amount in totals.handed_over { rows.push(["handed_over", name, "{amount}"]) }
  rows.push(["total", "", "{totals.sum()}"])
  Sheet { headings: ["money", "jurisdiction", "amount"], rows }
}

// Only a joint item's sheet says whose each event is.
pub fn findings_sheet(findings: [Finding], item: Item) -> Sheet {
  var sheet = Sheet {
    headings: ["date", "event", "item", "refreshes"],
    rows: findings.map(finding_row),
  }

  if item.is_joint() {
    sheet.headings.insert(1, "owner")
    for at, finding in findings { sheet.rows[at].insert(1, finding.event.owner) }
  }

  sheet
}

fn finding_row(finding: Finding) -> List<Text> {
  action = finding.event.action
  ["{finding.event.date}", action.name, action.item() else "", describe(finding.effect)]
}

table describe(effect: Effect) -> Str {
  :refreshes          => "yes"
  :interest_elsewhere => "no: it isn't about this item"
  :company_action     => "no: the company did it"
  :news_from_others   => "no: it didn't come from the owner"
  :after_death        => "no: the owner had died"
}
