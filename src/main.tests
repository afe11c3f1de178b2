// Helpers that run the real main on a simulated machine. The tests that use them are in
// end_to_end/, by subject.
import server/scenarios { CommandResult, run_command }
import ./fixtures { date, policy_json }

const items_csv: Str = embed "../example/items.csv"
pub const events_csv: Str = embed "../example/events.csv"

// The company's home waives letters, and waits for returned mail on savings.
pub const southern_policy: Str = `
  {
    "home": "South",
    "property_types": { "payroll": "check", "savings": "deposit" },
    "jurisdictions": {
      "North": {
        "cutoff": "06-30",
        "report_due": "10-31",
        "notice": { "days": 60, "window_days": 180 },
        "dormancy": {
          "payroll": { "months": 12 },
          "savings": { "months": 36, "months_after_death": 24 }
        }
      },
      "South": {
        "cutoff": "12-31",
        "report_due": "03-01",
        "notice": {
          "days": 30, "window_days": 120, "waived_below": 50, "waived_if_unreachable": true
        },
        "dormancy": {
          "payroll": { "months": 12 },
          "savings": { "months": 36, "trigger": "returned_mail" }
        }
      }
    }
  }
  `

// One jurisdiction, whose cutoff is a day that most years lack.
pub const western_policy: Str = `
  {
    "home": "West",
    "property_types": { "wages": "check", "savings": "deposit", "gift_card": "credit" },
    "jurisdictions": {
      "West": {
        "cutoff": "02-29",
        "report_due": "05-31",
        "notice": { "days": 45, "window_days": 90, "waived_below": 25 },
        "dormancy": { "wages": { "months": 12 }, "savings": { "months": 24 } },
        "exempt": ["gift_card"]
      }
    }
  }
  `

pub const item_headings = "item,owner,type,amount,opened,payable"
pub const event_headings = "date,owner,event,item,amount,jurisdiction"

// Each of these plays the scene on a machine that has a folder named book.
pub fn with_files(policy: Str, items: Str, events: Str, scene: fn()) {
  files = [
    ("book/policy.json", policy.bytes),
    ("book/items.csv", items.bytes),
    ("book/events.csv", events.bytes),
  ]
  scenarios.run(main, autostart: false, files: files, scene)
}

pub fn with_example(scene: fn()) { with_files(policy_json, items_csv, events_csv, scene) }

// This adds the headings. The items get the column `joint` if their rows have a cell for it.
pub fn with_rows(policy: Str, items: Str, events: Str, scene: fn()) {
  (first_row, _) = items.cut('\n')
  joint = if first_row.count(",") > item_headings.count(",") { ",joint" } else { "" }
  with_files(policy, "{item_headings}{joint}\n{items}\n", "{event_headings}\n{events}\n", scene)
}

// The command succeeds, and prints just these lines.
pub fn expect_output(command: Str, lines: Str) {
  expect run_command(command) == CommandResult { stdout: "{lines}\n" }
}

// The command prints nothing but this error.
pub fn expect_error(command: Str, exit_code: Int, message: Str) {
  expect run_command(command) == CommandResult { exit_code, stderr: "unclaimed: {message}\n" }
}

// With --csv, each of these commands prints its headings and then just these rows.
pub fn expect_list(as_of: Str, rows: Str) {
  headings = "status,item,owner,held,jurisdiction,dormant,report,note"
  expect_output("list book --as-of {as_of} --csv", "{headings}\n{rows}")
}

pub fn expect_letters(as_of: Str, rows: Str) {
  headings = "owner,item,held,jurisdiction,write_by,note"
  expect_output("letters book --as-of {as_of} --csv", "{headings}\n{rows}")
}

pub fn expect_totals(as_of: Str, rows: Str) {
  expect_output("totals book --as-of {as_of} --csv", "money,jurisdiction,amount\n{rows}")
}

test "a damaged file is read or refused, with no panic" (
  file: input.File,
  position: u16,
  new_byte: u8?,
) {
  var files: List<List<u8>> = [policy_json.bytes, items_csv.bytes, events_csv.bytes]
  edit damaged = files[Int(file)]
  index = Int(position) % damaged.size
  if new_byte is some(byte) { damaged[index] = byte } else { damaged.truncate(index) }

  texts = files.map(bytes => bytes.utf8_lossy())
  book = input.read_book(texts[0], texts[1], texts[2]) catch _ { return }
  entries = review(book, date("2026-08-15")) catch _ { return }
  expect sheets.list_sheet(entries, date("2026-08-15")).rows.size == entries.size
}
