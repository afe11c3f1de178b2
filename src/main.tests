// Helpers that run the real main on a simulated machine, for the tests in end_to_end/.
import server/scenarios { CommandResult, run_command, write_file }
import ./fixtures { date, policy_json }

const items_csv: Str = embed "../example/items.csv"
pub const events_csv: Str = embed "../example/events.csv"

// The company's home waives letters, and waits for returned mail on savings.
pub const southern_policy: Str = `
  {
    "home": "South",
    "property_types": { "payroll": "check", "savings": "deposit" },
    "jurisdictions": {
      "North": {
        "cutoff": "06-30",
        "report_due": "10-31",
        "notice": { "days": 60, "window_days": 180 },
        "dormancy": {
          "payroll": { "months": 12 },
          "savings": { "months": 36, "months_after_death": 24 }
        }
      },
      "South": {
        "cutoff": "12-31",
        "report_due": "03-01",
        "notice": {
          "days": 30, "window_days": 120, "waived_below": 50, "waived_if_unreachable": true
        },
        "dormancy": {
          "payroll": { "months": 12 },
          "savings": { "months": 36, "trigger": "returned_mail" }
        }
      }
    }
  }
  `

pub const item_headings = "item,owner,type,amount,opened,payable"
pub const event_headings = "date,owner,event,item,amount,jurisdiction"

// Each of these plays the scene on a machine that has a folder named book.
pub fn with_files(policy: Str, items: Str, events: Str, scene: fn()) {
  files = [
    ("book/policy.json", policy.bytes),
    ("book/items.csv", items.bytes),
    ("book/events.csv", events.bytes),
  ]
  scenarios.run(main, autostart: false, files: files, scene)
}

pub fn with_example(scene: fn()) { with_files(policy_json, items_csv, events_csv, scene) }

// This adds the headings. The items get the column `joint` if their rows have a cell for it.
pub fn with_rows(policy: Str, items: Str, events: Str, scene: fn()) {
  joint = if items.lines()[0].count(",") > item_headings.count(",") { ",joint" } else { "" }
  with_files(policy, "{item_headings}{joint}\n{items}\n", "{event_headings}\n{events}\n", scene)
}

// The command succeeds, and prints just these lines.
pub fn expect_output(command: Str, lines: Str) {
  expect run_command(command) == CommandResult { stdout: "{lines}\n" }
}

// The command prints nothing but this error.
pub fn expect_error(command: Str, exit_code: Int, message: Str) {
  expect run_command(command) == CommandResult { exit_code, stderr: "unclaimed: {message}\n" }
}

// With --csv, each of these commands prints its headings and then just these rows.
pub fn expect_list(as_of: Str, rows: Str) {
  headings = "status,item,owner,held,jurisdiction,dormant,report,note"
  expect_output("list book --as-of {as_of} --csv", "{headings}\n{rows}")
}

pub fn expect_letters(as_of: Str, rows: Str) {
  headings = "owner,item,held,jurisdiction,write_by,note"
  expect_output("letters book --as-of {as_of} --csv", "{headings}\n{rows}")
}

pub fn expect_totals(as_of: Str, rows: Str) {
  expect_output("totals book --as-of {as_of} --csv", "money,jurisdiction,amount\n{rows}")
}

test "list shows what's to be done, most urgent first" with scenarios {
  expected = """
    handover,PAY-1,ann,812.40,North,2026-03-14,2026-10-31,notice ended 2026-07-31
    needs_letter,VEN-1,corex,4100.00,North,2026-05-02,2026-10-31,write by 2026-09-01
    in_notice,SAV-3,bo,900.00,North,2026-03-09,2026-10-31,notice ends 2026-09-18 (activity after death)
    active,SAV-1,ann,2650.00,North,2028-11-20,2029-10-31,write from 2029-05-04
    active,SAV-2,ann,301.12,North,2028-11-20,2029-10-31,write from 2029-05-04
    active,SAV-4,dee,6200.00,South,2026-09-18,2027-03-01,no letter: no working address
    active,PAY-2,dee,18.75,South,2026-08-29,2027-03-01,no letter: small balance
    exempt,CRE-1,dee,45.00,South,,,
    closed,VEN-2,corex,0.00,,,,
    closed,PAY-3,eli,0.00,,,,
    """
  with_example(() => expect_list("2026-08-15", expected))
}

test "list says what has missed its report, and who can't be written to" with scenarios {
  with_example(() => {
    late = run_command("list book --as-of 2026-11-01").stdout
    expect late.contains("notice ended 2026-07-31 (overdue)\n")
    expect late.contains("write now (overdue)\n")
    expect not run_command("list book --as-of 2026-10-31").stdout.contains("overdue")
    earlier = run_command("list book --as-of 2025-06-01").stdout
    expect earlier.contains("write by 2025-09-01 (no working address)\n")
  })
}

test "totals adds up to all that came in" with scenarios {
  expected = """
    money         jurisdiction    amount
    kept                        14214.87
    returned                      315.00
    to_hand_over  North           812.40
    handed_over   North           640.00
    total                       15982.27
    """
  with_example(() => { expect_output("totals book --as-of 2026-08-15", expected) })
}

test "explain gives a reason for each of the owner's events" with scenarios {
  expected = """
    date        event            item   refreshes
    2018-02-20  address_on_file         no: it didn't come from the owner
    2023-12-05  contact                 yes
    2024-03-09  death                   no: it didn't come from the owner
    2024-04-01  withdrawal       SAV-3  no: the owner had died
    2026-07-20  final_letter     SAV-3  no: the company did it
    """
  with_example(() => {
    expect_output("explain book SAV-3 --as-of 2026-08-15", expected)
    expect_error("explain book SAV-9 --as-of 2026-08-15", 1, "there's no item SAV-9")
  })
}

test "a mistake in the book prints no report, and exits with 1" with scenarios {
  with_example(() => {
    write_file("book/events.csv", "{events_csv}2026-01-05,eli,withdrawal,PAY-3,640.00,\n")
    message = "item PAY-3: 640.00 was taken on 2026-01-05, when it held 0.00"
    expect_error("list book --as-of 2026-08-15", 1, message)
  })
}

test "a missing file or a wrong option exits with 2" with scenarios {
  with_example(() => {
    message = "\"x/policy.json\": no such file or folder"
    expect_error("list x --as-of 2026-08-15", 2, message)
    expect run_command("list book --as-of 2026-02-30").exit_code == 2
  })
}

test "a damaged file is read or refused, with no panic" (
  file: input.File,
  position: u16,
  new_byte: u8?,
) {
  var files: List<List<u8>> = [policy_json.bytes, items_csv.bytes, events_csv.bytes]
  edit damaged = files[Int(file)]
  index = Int(position) % damaged.size
  if new_byte is some(byte) { damaged[index] = byte } else { damaged.truncate(index) }

  texts = files.map(bytes => bytes.utf8_lossy())
  book = input.read_book(texts[0], texts[1], texts[2]) catch _ { return }
  entries = review(book, date("2026-08-15")) catch _ { return }
  expect sheets.list_sheet(entries, date("2026-08-15")).rows.size == entries.size
}

test "explain has a column of owners just for a joint item, even if it has no events"
    with scenarios {
  items = """
    J1,ann,savings,100.00,2023-04-01,,bo
    A1,ann,savings,100.00,2023-04-01,,
    """
  with_rows(policy_json, items, "2026-01-05,bo,deposit,J1,5.00,", () => {
    expect_output("explain book J1 --as-of 2026-01-04 --csv", "date,owner,event,item,refreshes")
    expect_output("explain book A1 --as-of 2026-08-15 --csv", "date,event,item,refreshes")
  })
}

test "letters prints its headings, even with nobody to write to" with scenarios {
  expected = """
    owner  item      held  jurisdiction  write_by    note
    corex  VEN-1  4100.00  North         2026-09-01
    """
  with_example(() => {
    expect_output("letters book --as-of 2026-08-15", expected)
    expect_output(
      "letters book --as-of 2010-01-01",
      "owner  item  held  jurisdiction  write_by  note",
    )
    expect_output(
      "letters book --as-of 2010-01-01 --csv",
      "owner,item,held,jurisdiction,write_by,note",
    )
  })
}

test "letters refuses a mistake in the items" with scenarios {
  with_rows(policy_json, "J1,ann,savings,5000.00,2023-04-01,,bo; ann", "", () => {
    message = "items.csv: line 2: one of the item's owners is named twice"
    expect_error("letters book --as-of 2026-08-15 --csv", 1, message)
  })
}

test "letters refuses a review that fails, and a missing file" with scenarios {
  items = "J1,ann,savings,5.00,2023-04-01,,bo"
  with_rows(policy_json, items, "2024-01-01,bo,withdrawal,J1,6.00,", () => {
    message = "item J1: 6.00 was taken on 2024-01-01, when it held 5.00"
    expect_error("letters book --as-of 2026-08-15", 1, message)
    expect run_command("letters x --as-of 2026-08-15").exit_code == 2
  })
}

const line_break = "a cell has a line break in it, perhaps from a stray quote"

test "ditto marks among the items are refused, and swallow no money" with scenarios {
  items = """
    {item_headings},memo
    S1,ann,savings,900.00,2015-01-01,,from the old ledger
    S2,bo,savings,500.00,2015-01-01,,"
    S3,cy,savings,70.00,2015-01-01,,"
    """
  with_files(policy_json, "{items}\n", "{event_headings}\n", () => {
    expect_error("totals book --as-of 2026-08-15 --csv", 1, "items.csv: line 3: {line_break}")
  })
}

test "ditto marks among the events are refused, and swallow no contact" with scenarios {
  items = "{item_headings}\nS1,ann,savings,900.00,2015-01-01,\n"
  events = """
    {event_headings},memo
    2015-01-01,ann,address_on_file,,,North,by post
    2020-01-01,ann,mailing,,,,by post
    2026-06-01,ann,final_letter,S1,,,"
    2026-06-10,ann,contact,,,,"
    """
  with_files(policy_json, items, "{events}\n", () => {
    expect_error("list book --as-of 2026-08-15 --csv", 1, "events.csv: line 4: {line_break}")
  })
}

// Ann shares savings with Bo, who has just made a deposit. The items have these last headings.
fn with_shared_savings(headings: Str, cells: Str, scene: fn()) {
  items = """
    {item_headings},{headings}
    J1,ann,savings,900.00,2015-01-01,,{cells}
    S1,bo,savings,10.00,2015-01-01,,{",".repeat(headings.count(","))}
    """
  events = """
    {event_headings}
    2015-01-01,ann,address_on_file,,,North
    2026-06-01,ann,final_letter,J1,,
    2026-08-01,bo,deposit,S1,5.00,
    """
  with_files(policy_json, "{items}\n", "{events}\n", scene)
}

test "a heading that's nearly joint is refused, even beside the real one" with scenarios {
  (headings, cells, wrong) = each(
    ("Joint", "bo", "Joint"),
    ("joint_owners", "bo", "joint_owners"),
    ("joint,second_joint_owner", "bo,cy", "second_joint_owner"),
  )
  with_shared_savings(headings, cells, () => {
    message = "items.csv: the heading \"{wrong}\" has to be exactly joint, or not contain that word"
    expect_error("{each("list book", "explain book J1")} --as-of 2026-08-15 --csv", 1, message)
  })
}

fn with_crlf(lines: Str) -> Text { "{lines}\n".replace("\n", "\r\n") }

test "spaces around joint, quoted cells and a heading Joint among the events are all read"
    with scenarios {
  items = """
    {item_headings}, joint ,memo
    J1,ann,savings,900.00,2015-01-01,,bo,"shared, she says"
    S1,bo,savings,10.00,2015-01-01,,,{`""""`}
    """
  events = """
    {event_headings},Joint
    2015-01-01,ann,address_on_file,,,North,yes
    2026-06-01,ann,final_letter,J1,,,yes
    2026-08-01,bo,deposit,S1,5.00,,yes
    """
  listed = """
    active,J1,ann;bo,900.00,North,2029-08-01,2030-10-31,write from 2030-05-04
    active,S1,bo,15.00,North,2029-08-01,2030-10-31,write from 2030-05-04
    """
  with_files(policy_json, with_crlf(items), with_crlf(events), () => {
    expect_list("2026-08-15", listed)
  })
}
