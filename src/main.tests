// These tests run the real main on a simulated machine.
import server/scenarios { CommandResult, run_command, write_file }
import ./fixtures { date, policy_json }

const items_csv: Str = embed "../example/items.csv"
const events_csv: Str = embed "../example/events.csv"

// The company's home waives letters, and waits for returned mail on savings.
pub const southern_policy: Str = `
  {
    "home": "South",
    "property_types": { "payroll": "check", "savings": "deposit" },
    "jurisdictions": {
      "North": {
        "cutoff": "06-30",
        "report_due": "10-31",
        "notice": { "days": 60, "window_days": 180 },
        "dormancy": {
          "payroll": { "months": 12 },
          "savings": { "months": 36, "months_after_death": 24 }
        }
      },
      "South": {
        "cutoff": "12-31",
        "report_due": "03-01",
        "notice": {
          "days": 30, "window_days": 120, "waived_below": 50, "waived_if_unreachable": true
        },
        "dormancy": {
          "payroll": { "months": 12 },
          "savings": { "months": 36, "trigger": "returned_mail" }
        }
      }
    }
  }
  `

pub const item_headings = "item,owner,type,amount,opened,payable"
pub const event_headings = "date,owner,event,item,amount,jurisdiction"

// Each of these plays the scene on a machine that has a folder named book.
pub fn with_files(policy: Str, items: Str, events: Str, scene: fn()) {
  files = [
    ("book/policy.json", policy.bytes),
    ("book/items.csv", items.bytes),
    ("book/events.csv", events.bytes),
  ]
  scenarios.run(main, autostart: false, files: files, scene)
}

pub fn with_example(scene: fn()) { with_files(policy_json, items_csv, events_csv, scene) }

// This adds the headings. The items get the column `joint` if their rows have a cell for it.
pub fn with_rows(policy: Str, items: Str, events: Str, scene: fn()) {
  joint = if items.lines()[0].count(",") > item_headings.count(",") { ",joint" } else { "" }
  with_files(policy, "{item_headings}{joint}\n{items}\n", "{event_headings}\n{events}\n", scene)
}

// The command succeeds, and prints just these lines.
pub fn expect_output(command: Str, lines: Str) {
  expect run_command(command) == CommandResult { stdout: "{lines}\n" }
}

// The command prints nothing but this error.
pub fn expect_error(command: Str, exit_code: Int, message: Str) {
  expect run_command(command) == CommandResult { exit_code, stderr: "unclaimed: {message}\n" }
}

// With --csv, each of these commands prints its headings and then just these rows.
pub fn expect_list(as_of: Str, rows: Str) {
  headings = "status,item,owner,held,jurisdiction,dormant,report,note"
  expect_output("list book --as-of {as_of} --csv", "{headings}\n{rows}")
}

pub fn expect_letters(as_of: Str, rows: Str) {
  headings = "owner,item,held,jurisdiction,write_by,note"
  expect_output("letters book --as-of {as_of} --csv", "{headings}\n{rows}")
}

pub fn expect_totals(as_of: Str, rows: Str) {
  expect_output("totals book --as-of {as_of} --csv", "money,jurisdiction,amount\n{rows}")
}

test "list shows what's to be done, most urgent first" with scenarios {
  expected = """
    handover,PAY-1,ann,812.40,North,2026-03-14,2026-10-31,notice ended 2026-07-31
    needs_letter,VEN-1,corex,4100.00,North,2026-05-02,2026-10-31,write by 2026-09-01
    in_notice,SAV-3,bo,900.00,North,2026-03-09,2026-10-31,notice ends 2026-09-18 (activity after death)
    active,SAV-1,ann,2650.00,North,2028-11-20,2029-10-31,write from 2029-05-04
    active,SAV-2,ann,301.12,North,2028-11-20,2029-10-31,write from 2029-05-04
    active,SAV-4,dee,6200.00,South,2026-09-18,2027-03-01,no letter: no working address
    active,PAY-2,dee,18.75,South,2026-08-29,2027-03-01,no letter: small balance
    exempt,CRE-1,dee,45.00,South,,,
    closed,VEN-2,corex,0.00,,,,
    closed,PAY-3,eli,0.00,,,,
    """
  with_example(() => expect_list("2026-08-15", expected))
}

test "list says what has missed its report, and who can't be written to" with scenarios {
  with_example(() => {
    late = run_command("list book --as-of 2026-11-01").stdout
    expect late.contains("notice ended 2026-07-31 (overdue)\n")
    expect late.contains("write now (overdue)\n")
    expect not run_command("list book --as-of 2026-10-31").stdout.contains("overdue")
    earlier = run_command("list book --as-of 2025-06-01").stdout
    expect earlier.contains("write by 2025-09-01 (no working address)\n")
  })
}

test "totals adds up to all that came in" with scenarios {
  expected = """
    money         jurisdiction    amount
    kept                        14214.87
    returned                      315.00
    to_hand_over  North           812.40
    handed_over   North           640.00
    total                       15982.27
    """
  with_example(() => { expect_output("totals book --as-of 2026-08-15", expected) })
}

test "totals shows a handover under the jurisdiction that received it" with scenarios {
  expected = """
    kept,,8196.12
    returned,,315.00
    to_hand_over,North,800.00
    handed_over,South,12.40
    handed_over,North,6658.75
    total,,15982.27
    """

  // Ann lives in North, and Dee in South. Ann's letter goes out after her handover.
  handovers = """
    2026-05-01,ann,handover,PAY-1,12.40,South
    2026-08-01,dee,handover,SAV-4,6000.00,North
    2026-08-01,dee,handover,PAY-2,18.75,North
    """
  with_example(() => {
    write_file("book/events.csv", "{events_csv}{handovers}\n")
    expect_totals("2026-08-15", expected)
  })
}

test "explain gives a reason for each of the owner's events" with scenarios {
  expected = """
    date        event            item   refreshes
    2018-02-20  address_on_file         no: it didn't come from the owner
    2023-12-05  contact                 yes
    2024-03-09  death                   no: it didn't come from the owner
    2024-04-01  withdrawal       SAV-3  no: the owner had died
    2026-07-20  final_letter     SAV-3  no: the company did it
    """
  with_example(() => {
    expect_output("explain book SAV-3 --as-of 2026-08-15", expected)
    expect_error("explain book SAV-9 --as-of 2026-08-15", 1, "there's no item SAV-9")
  })
}

test "a mistake in the book prints no report, and exits with 1" with scenarios {
  with_example(() => {
    write_file("book/events.csv", "{events_csv}2026-01-05,eli,withdrawal,PAY-3,640.00,\n")
    message = "item PAY-3: 640.00 was taken on 2026-01-05, when it held 0.00"
    expect_error("list book --as-of 2026-08-15", 1, message)
  })
}

test "a missing file or a wrong option exits with 2" with scenarios {
  with_example(() => {
    message = "\"x/policy.json\": no such file or folder"
    expect_error("list x --as-of 2026-08-15", 2, message)
    expect run_command("list book --as-of 2026-02-30").exit_code == 2
  })
}

test "a damaged file is read or refused, with no panic" (
  file: input.File,
  position: u16,
  new_byte: u8?,
) {
  var files: List<List<u8>> = [policy_json.bytes, items_csv.bytes, events_csv.bytes]
  edit damaged = files[Int(file)]
  index = Int(position) % damaged.size
  if new_byte is some(byte) { damaged[index] = byte } else { damaged.truncate(index) }

  texts = files.map(bytes => bytes.utf8_lossy())
  book = input.read_book(texts[0], texts[1], texts[2]) catch _ { return }
  entries = review(book, date("2026-08-15")) catch _ { return }
  expect sheets.list_sheet(entries, date("2026-08-15")).rows.size == entries.size
}

test "money that's credited after a handover needs a new letter" with scenarios {
  items = "S1,ann,savings,100.00,2015-03-01,"
  events = """
    2015-03-01,ann,address_on_file,,,North
    2018-06-01,ann,final_letter,S1,,
    2018-10-30,ann,handover,S1,100.00,North
    2026-08-14,ann,automatic_credit,S1,9000.00,
    """
  listed = "needs_letter,S1,ann,9000.00,North,2018-03-01,2018-10-31,write now (overdue)"
  totals = """
    kept,,9000.00
    returned,,0.00
    handed_over,North,100.00
    total,,9100.00
    """
  with_rows(southern_policy, items, events, () => {
    expect_list("2026-08-15", listed)
    expect_totals("2026-08-15", totals)
  })
}

test "a handover of any part uses up the earlier letters about its own item" with scenarios {
  items = """
    S1,ann,savings,100.00,2015-03-01,
    S2,ann,savings,200.00,2015-03-01,
    S3,ann,savings,300.00,2015-03-01,
    S4,ann,savings,400.00,2015-03-01,
    P5,bo,payroll,500.00,2024-06-01,
    """
  events = """
    2015-03-01,ann,address_on_file,,,North
    2018-06-01,ann,final_letter,S1,,
    2018-06-01,ann,final_letter,S2,,
    2018-10-30,ann,handover,S1,100.00,North
    2026-08-14,ann,automatic_credit,S1,9000.00,
    2026-08-20,ann,final_letter,S1,,
    2026-08-21,ann,final_letter,S3,,
    2026-08-21,ann,handover,S3,250.00,North
    2026-08-21,ann,handover,S4,250.00,North
    2026-08-21,ann,final_letter,S4,,
    2024-06-01,bo,address_on_file,,,South
    2025-12-01,bo,final_letter,P5,,
    2026-02-27,bo,handover,P5,499.00,South
    """
  listed = """
    handover,S1,ann,9000.00,North,2018-03-01,2018-10-31,notice ended 2026-10-19 (overdue)
    handover,S2,ann,200.00,North,2018-03-01,2018-10-31,notice ended 2018-07-31 (overdue)
    handover,P5,bo,1.00,South,2025-06-01,2026-03-01,no letter: small balance (overdue)
    needs_letter,S3,ann,50.00,North,2018-03-01,2018-10-31,write now (overdue)
    in_notice,S4,ann,150.00,North,2018-03-01,2018-10-31,notice ends 2026-10-20 (overdue)
    """
  with_rows(southern_policy, items, events, () => expect_list("2026-10-19", listed))
}

test "mail that comes back within 30 days of an address waives no letter" with scenarios {
  items = """
    P1,ann,payroll,800.00,2024-06-01,
    P2,bo,payroll,800.00,2024-06-01,
    P3,cy,payroll,800.00,2024-06-01,
    P4,dee,payroll,800.00,2024-06-01,
    """
  events = """
    2020-03-01,ann,address_on_file,,,North
    2025-09-01,ann,address_change,,,South
    2025-09-03,ann,returned_mail,,,
    2025-09-01,bo,address_on_file,,,South
    2025-10-01,bo,returned_mail,,,
    2025-09-01,cy,address_on_file,,,South
    2025-10-02,cy,returned_mail,,,
    2025-09-01,dee,address_change,,,South
    2025-09-03,dee,returned_mail,,,
    2025-11-20,dee,returned_mail,,,
    """
  listed = """
    handover,P3,cy,800.00,South,2025-06-01,2026-03-01,no letter: no working address
    handover,P4,dee,800.00,South,2025-06-01,2026-03-01,no letter: no working address
    needs_letter,P1,ann,800.00,South,2025-06-01,2026-03-01,write by 2026-01-30
    needs_letter,P2,bo,800.00,South,2025-06-01,2026-03-01,write by 2026-01-30
    """
  with_rows(southern_policy, items, events, () => expect_list("2025-12-01", listed))
}

test "mail that comes back just after a move still starts a clock" with scenarios {
  items = "S1,ann,savings,700.00,2020-03-01,"
  events = """
    2020-03-01,ann,address_on_file,,,North
    2022-09-01,ann,address_change,,,South
    2022-09-03,ann,returned_mail,,,
    """
  listed = "needs_letter,S1,ann,700.00,South,2025-09-03,2026-03-01,write by 2026-01-30"
  with_rows(southern_policy, items, events, () => expect_list("2025-12-01", listed))
}

test "silence runs a returned-mail clock while there's no address" with scenarios {
  items = """
    S1,ann,savings,5000.00,2000-03-01,
    S2,bo,savings,600.00,2020-03-01,
    S3,cy,savings,700.00,2020-03-01,
    S4,dee,savings,800.00,2020-03-01,
    S5,eli,savings,900.00,2020-03-01,
    """
  events = """
    2022-05-10,bo,contact,,,
    2024-01-05,bo,returned_mail,,,
    2020-03-01,cy,address_on_file,,,foreign
    2026-01-15,dee,address_on_file,,,South
    2024-04-01,eli,deposit,S5,10.00,
    """
  listed = """
    handover,S1,ann,5000.00,South,2003-03-01,2004-03-01,no letter: no working address (overdue)
    handover,S2,bo,600.00,South,2025-05-10,2026-03-01,no letter: no working address
    active,S3,cy,700.00,South,,,no clock until mail comes back
    active,S4,dee,800.00,South,,,no clock until mail comes back
    active,S5,eli,910.00,South,2027-04-01,2028-03-01,no letter: no working address
    """
  with_rows(southern_policy, items, events, () => expect_list("2026-01-15", listed))
}

test "list warns of activity after a death, on each item that it would have refreshed"
    with scenarios {
  items = """
    S1,ann,savings,5000.00,2020-03-01,
    S2,ann,savings,300.00,2020-03-01,
    P3,ann,payroll,80.00,2025-03-01,
    S4,bo,savings,400.00,2020-03-01,
    S5,cy,savings,500.00,2020-03-01,
    """
  events = """
    2020-03-01,ann,address_on_file,,,North
    2024-02-01,ann,death,,,
    2026-06-01,ann,final_letter,S1,,
    2026-06-10,ann,contact,S1,,
    2026-07-01,ann,deposit,S1,200.00,
    2020-03-01,bo,address_on_file,,,North
    2024-02-01,bo,death,,,
    2024-02-01,bo,contact,,,
    2024-03-01,bo,estate_contact,,,
    2024-04-01,bo,automatic_credit,S4,1.00,
    2020-03-01,cy,address_on_file,,,South
    2024-02-01,cy,death,,,
    2024-02-02,cy,withdrawal,S5,20.00,
    """
  listed = """
    handover,S1,ann,5200.00,North,2023-03-01,2023-10-31,notice ended 2026-07-31 (overdue) (activity after death)
    needs_letter,S2,ann,300.00,North,2023-03-01,2023-10-31,write now (overdue) (activity after death)
    needs_letter,P3,ann,80.00,North,2026-03-01,2026-10-31,write by 2026-09-01
    needs_letter,S4,bo,401.00,North,2026-03-01,2026-10-31,write by 2026-09-01
    active,S5,cy,480.00,South,,,no clock until mail comes back (activity after death)
    """
  with_rows(southern_policy, items, events, () => expect_list("2026-08-15", listed))
}

test "an owner's interest refreshes the items that they share, and none that others hold without them"
    with scenarios {
  items = """
    J1,ann,savings,5000.00,2023-04-01,,bo
    A1,ann,savings,300.00,2023-04-01,,
    B1,bo,savings,200.00,2023-04-01,,
    J2,cy,savings,700.00,2023-04-01,,dee; bo
    K1,ann,vendor_check,900.00,2023-04-01,,bo
    K2,ann,vendor_check,800.00,2023-04-01,,dee
    """
  events = """
    2023-04-01,ann,address_on_file,,,North
    2023-04-01,bo,address_on_file,,,North
    2023-04-01,cy,address_on_file,,,North
    2024-02-01,dee,contact,K2,,
    2026-01-05,bo,deposit,J1,100.00,
    """
  listed = """
    needs_letter,A1,ann,300.00,North,2026-04-01,2026-10-31,write by 2026-09-01
    needs_letter,K1,ann;bo,900.00,North,2026-04-01,2026-10-31,write by 2026-09-01
    active,J1,ann;bo,5100.00,North,2029-01-05,2029-10-31,write from 2029-05-04
    active,B1,bo,200.00,North,2029-01-05,2029-10-31,write from 2029-05-04
    active,J2,cy;dee;bo,700.00,North,2029-01-05,2029-10-31,write from 2029-05-04
    active,K2,ann;dee,800.00,North,2027-02-01,2027-10-31,write from 2027-05-04
    """
  with_rows(policy_json, items, events, () => expect_list("2026-08-15", listed))
}

test "each survivor needs a letter of their own, and the money is counted once" with scenarios {
  items = """
    N1,bo,savings,100.00,2023-04-01,,ann
    N2,ann,savings,200.00,2023-04-01,,bo
    N3,ann,savings,300.00,2023-04-01,,bo
    N4,cy,savings,400.00,2023-04-01,,dee
    N5,bo,savings,500.00,2023-04-01,,ann
    N6,ann,savings,600.00,2023-04-01,,Zed
    N7,Zed,savings,700.00,2023-04-01,,bo
    M1,ann,payroll,80.00,2024-01-10,,
    """
  events = """
    2023-04-01,ann,address_on_file,,,North
    2023-04-01,bo,address_on_file,,,North
    2023-04-01,cy,address_on_file,,,North
    2023-04-01,dee,address_on_file,,,North
    2026-06-01,bo,final_letter,N1,,
    2026-06-01,ann,final_letter,N2,,
    2026-06-17,bo,final_letter,N2,,
    2026-06-01,ann,final_letter,N3,,
    2026-06-16,bo,final_letter,N3,,
    2026-07-20,ann,final_letter,N3,,
    2026-06-01,cy,final_letter,N4,,
    2026-06-01,dee,final_letter,N4,,
    2026-06-10,dee,address_on_file,,,South
    2026-06-01,bo,final_letter,N5,,
    2026-06-01,ann,handover,N5,50.00,North
    2026-06-01,ann,final_letter,N5,,
    2026-06-01,ann,final_letter,N6,,
    2026-06-01,Zed,final_letter,N7,,
    """
  listed = """
    handover,N3,ann;bo,300.00,North,2026-04-01,2026-10-31,notice ended 2026-08-15
    needs_letter,N1,bo;ann,100.00,North,2026-04-01,2026-10-31,write by 2026-09-01
    needs_letter,N4,cy;dee,400.00,North,2026-04-01,2026-10-31,write by 2026-09-01
    needs_letter,N5,bo;ann,450.00,North,2026-04-01,2026-10-31,write by 2026-09-01
    needs_letter,N6,ann;Zed,600.00,North,2026-04-01,2026-10-31,write by 2026-09-01 (no working address)
    needs_letter,N7,Zed;bo,700.00,North,2026-04-01,2026-10-31,write by 2026-09-01
    needs_letter,M1,ann,80.00,North,2025-01-10,2025-10-31,write now (overdue)
    in_notice,N2,ann;bo,200.00,North,2026-04-01,2026-10-31,notice ends 2026-08-16
    """
  totals = """
    kept,,2530.00
    returned,,0.00
    to_hand_over,North,300.00
    handed_over,North,50.00
    total,,2880.00
    """
  letters = """
    Zed,N6,600.00,North,2026-09-01,no working address
    ann,N1,100.00,North,2026-09-01,
    ann,M1,80.00,North,2025-09-01,
    bo,N5,450.00,North,2026-09-01,
    bo,N7,700.00,North,2026-09-01,
    dee,N4,400.00,North,2026-09-01,
    """
  with_rows(policy_json, items, events, () => {
    expect_list("2026-08-15", listed)
    expect_totals("2026-08-15", totals)
    expect_letters("2026-08-15", letters)
  })
}

test "deaths decide whose address a joint item follows, and who needs a letter" with scenarios {
  items = """
    D1,gil,savings,1000.00,2018-02-20,,hal
    D2,ida,savings,2000.00,2018-02-20,,jo
    D3,kit,savings,3000.00,2024-02-20,,lee
    D4,max,savings,4000.00,2024-02-20,,ned
    D5,ola,savings,5000.00,2024-02-20,,pat
    D6,quin,savings,6000.00,2023-12-01,,ray
    """
  events = """
    2018-02-20,gil,address_on_file,,,South
    2018-02-20,hal,address_on_file,,,North
    2024-01-10,hal,contact,,,
    2024-01-10,gil,contact,,,
    2024-03-09,gil,death,,,
    2024-04-01,gil,withdrawal,D1,40.00,
    2018-02-20,ida,address_on_file,,,South
    2018-02-20,jo,address_on_file,,,North
    2023-11-01,ida,contact,,,
    2023-12-01,ida,death,,,
    2024-03-09,jo,death,,,
    2026-06-01,jo,final_letter,D2,,
    2024-02-20,kit,address_on_file,,,South
    2024-05-01,kit,death,,,
    2024-02-20,max,address_on_file,,,foreign
    2024-02-20,ned,address_on_file,,,South
    2024-02-20,pat,address_on_file,,,South
    2023-12-01,quin,address_on_file,,,North
    2023-12-01,ray,address_on_file,,,South
    2024-03-09,quin,death,,,
    2024-03-09,ray,death,,,
    2026-06-01,ray,final_letter,D6,,
    """
  listed = """
    handover,D2,ida;jo,2000.00,North,2026-03-09,2026-10-31,notice ended 2026-07-31
    needs_letter,D6,quin;ray,6000.00,North,2026-03-09,2026-10-31,write by 2026-09-01
    active,D1,gil;hal,960.00,North,2027-01-10,2027-10-31,write from 2027-05-04 (activity after death)
    active,D3,kit;lee,3000.00,South,2027-05-01,2028-03-01,no letter: no working address
    active,D4,max;ned,4000.00,North,2027-02-20,2027-10-31,write from 2027-05-04
    active,D5,ola;pat,5000.00,South,,,no clock until mail comes back
    """
  explained = """
    date,owner,event,item,refreshes
    2018-02-20,gil,address_on_file,,no: it didn't come from the owner
    2018-02-20,hal,address_on_file,,no: it didn't come from the owner
    2024-01-10,hal,contact,,yes
    2024-01-10,gil,contact,,yes
    2024-03-09,gil,death,,no: it didn't come from the owner
    2024-04-01,gil,withdrawal,D1,no: the owner had died
    """
  with_rows(policy_json, items, events, () => {
    expect_list("2026-08-15", listed)
    expect_output("explain book D1 --as-of 2026-08-15 --csv", explained)
  })
}

test "a joint item waits for everyone's mail, and is waived owner by owner" with scenarios {
  items = """
    R1,ann,savings,100.00,2015-07-07,,bo
    R2,cy,savings,200.00,2015-07-07,,dee
    R3,ann,payroll,300.00,2024-08-29,,bo
    R4,ann,payroll,400.00,2024-08-29,,bo
    R5,ann,payroll,49.99,2024-08-29,,bo
    R6,cy,savings,600.00,2015-07-07,,eli
    """
  events = """
    2015-07-07,ann,address_on_file,,,South
    2015-07-07,bo,address_on_file,,,South
    2015-07-07,cy,address_on_file,,,South
    2015-07-07,dee,address_on_file,,,South
    2021-02-01,ann,returned_mail,,,
    2019-05-01,cy,returned_mail,,,
    2020-06-01,dee,contact,,,
    2021-02-01,cy,returned_mail,,,
    2022-09-18,dee,returned_mail,,,
    2022-11-01,cy,returned_mail,,,
    2025-12-01,bo,final_letter,R3,,
    """
  listed = """
    handover,R2,cy;dee,200.00,South,2025-09-18,2026-03-01,no letter: no working address
    handover,R3,ann;bo,300.00,South,2025-08-29,2026-03-01,notice ended 2025-12-31
    handover,R5,ann;bo,49.99,South,2025-08-29,2026-03-01,no letter: small balance
    handover,R6,cy;eli,600.00,South,2022-05-01,2023-03-01,no letter: no working address (overdue)
    needs_letter,R4,ann;bo,400.00,South,2025-08-29,2026-03-01,write by 2026-01-30
    active,R1,ann;bo,100.00,South,,,no clock until mail comes back
    """
  with_rows(policy_json, items, events, () => expect_list("2026-01-15", listed))
}

test "explain has a column of owners just for a joint item, even if it has no events"
    with scenarios {
  items = """
    J1,ann,savings,100.00,2023-04-01,,bo
    A1,ann,savings,100.00,2023-04-01,,
    """
  with_rows(policy_json, items, "2026-01-05,bo,deposit,J1,5.00,", () => {
    expect_output("explain book J1 --as-of 2026-01-04 --csv", "date,owner,event,item,refreshes")
    expect_output("explain book A1 --as-of 2026-08-15 --csv", "date,event,item,refreshes")
  })
}

test "letters prints its headings, even with nobody to write to" with scenarios {
  expected = """
    owner  item      held  jurisdiction  write_by    note
    corex  VEN-1  4100.00  North         2026-09-01
    """
  with_example(() => {
    expect_output("letters book --as-of 2026-08-15", expected)
    expect_output(
      "letters book --as-of 2010-01-01",
      "owner  item  held  jurisdiction  write_by  note",
    )
    expect_output(
      "letters book --as-of 2010-01-01 --csv",
      "owner,item,held,jurisdiction,write_by,note",
    )
  })
}

test "letters refuses a mistake in the items" with scenarios {
  with_rows(policy_json, "J1,ann,savings,5000.00,2023-04-01,,bo; ann", "", () => {
    message = "items.csv: line 2: one of the item's owners is named twice"
    expect_error("letters book --as-of 2026-08-15 --csv", 1, message)
  })
}

test "letters refuses a review that fails, and a missing file" with scenarios {
  items = "J1,ann,savings,5.00,2023-04-01,,bo"
  with_rows(policy_json, items, "2024-01-01,bo,withdrawal,J1,6.00,", () => {
    message = "item J1: 6.00 was taken on 2024-01-01, when it held 5.00"
    expect_error("letters book --as-of 2026-08-15", 1, message)
    expect run_command("letters x --as-of 2026-08-15").exit_code == 2
  })
}

test "an owner is owed her letter again once a return is shown to be a slip" with scenarios {
  items = "P1,dee,payroll,400.00,2025-06-02,"
  events = """
    2024-01-10,dee,address_on_file,,,South
    2026-10-12,dee,returned_mail,,,
    2026-11-02,dee,mailing,,,
    """
  on_day_30 = "handover,P1,dee,400.00,South,2026-06-02,2027-03-01,no letter: no working address"
  on_day_31 = "needs_letter,P1,dee,400.00,South,2026-06-02,2027-03-01,write by 2027-01-30"
  with_rows(policy_json, items, events, () => {
    expect_list("2026-12-02", on_day_30)
    expect_list("2026-12-03", on_day_31)
  })
}

test "only a later mailing that doesn't come back shows a slip" with scenarios {
  items = """
    P1,ann,payroll,100.00,2025-06-02,
    P2,bo,payroll,100.00,2025-06-02,
    P3,cy,payroll,100.00,2025-06-02,
    P4,dee,payroll,100.00,2025-06-02,
    P5,eli,payroll,100.00,2025-06-02,
    P6,fay,payroll,100.00,2025-06-02,
    P7,gus,payroll,100.00,2025-06-02,
    V1,eli,vendor_check,700.00,2025-06-02,
    """
  events = """
    2024-01-10,ann,address_on_file,,,South
    2024-01-10,bo,address_on_file,,,South
    2024-01-10,cy,address_on_file,,,South
    2024-01-10,dee,address_on_file,,,South
    2024-01-10,eli,address_on_file,,,South
    2024-01-10,fay,address_on_file,,,South
    2024-01-10,gus,address_on_file,,,South
    2026-03-02,ann,returned_mail,,,
    2026-03-02,ann,mailing,,,
    2026-03-02,bo,returned_mail,,,
    2026-03-03,bo,mailing,,,
    2026-03-02,cy,returned_mail,,,
    2026-04-01,cy,mailing,,,
    2026-05-01,cy,returned_mail,,,
    2026-03-02,dee,returned_mail,,,
    2026-04-01,dee,mailing,,,
    2026-09-14,dee,returned_mail,,,
    2026-03-02,eli,returned_mail,P5,,
    2026-04-13,eli,returned_mail,,,
    2026-05-01,eli,mailing,V1,,
    2026-03-02,fay,returned_mail,,,
    2026-04-01,fay,final_letter,P6,,
    2026-03-02,gus,returned_mail,,,
    2026-04-01,gus,mailing,,,
    2026-09-14,gus,returned_mail,,,
    2026-10-01,gus,mailing,,,
    2026-12-01,gus,mailing,,,
    """
  listed = """
    handover,P1,ann,100.00,South,2026-06-02,2027-03-01,no letter: no working address
    handover,P3,cy,100.00,South,2026-06-02,2027-03-01,no letter: no working address
    handover,P4,dee,100.00,South,2026-06-02,2027-03-01,no letter: no working address
    handover,P6,fay,100.00,South,2026-06-02,2027-03-01,no letter: no working address
    needs_letter,P2,bo,100.00,South,2026-06-02,2027-03-01,write by 2027-01-30
    needs_letter,P5,eli,100.00,South,2026-06-02,2027-03-01,write by 2027-01-30
    needs_letter,P7,gus,100.00,South,2026-06-02,2027-03-01,write by 2027-01-30
    active,V1,eli,700.00,South,2030-06-02,2031-03-01,write from 2030-11-01
    """
  totals = """
    kept,,1000.00
    returned,,0.00
    to_hand_over,South,400.00
    total,,1400.00
    """
  with_rows(policy_json, items, events, () => {
    expect_list("2026-12-15", listed)
    expect_totals("2026-12-15", totals)
  })
}

test "a slip is one owner's alone, and gives no address to an owner with none" with scenarios {
  items = """
    S1,ann,savings,900.00,2023-02-01,,bo
    P1,cy,payroll,250.00,2025-03-14,,
    """
  events = """
    2023-02-01,ann,address_on_file,,,North
    2023-02-01,bo,address_on_file,,,North
    2025-01-20,ann,returned_mail,,,
    2025-01-20,bo,returned_mail,,,
    2025-04-01,ann,mailing,S1,,
    2025-06-09,cy,returned_mail,,,
    2025-07-01,cy,mailing,,,
    """
  letters = """
    ann,S1,900.00,North,2026-09-01,
    bo,S1,900.00,North,2026-09-01,no working address
    cy,P1,250.00,North,2026-09-01,no working address
    """
  with_rows(policy_json, items, events, () => expect_letters("2026-08-15", letters))
}

test "a slip leaves letters standing, and explain as it was" with scenarios {
  items = """
    P1,ann,payroll,300.00,2025-06-02,,bo
    P2,bo,payroll,80.00,2025-06-02,,
    P3,bo,payroll,20.00,2025-06-02,,
    """
  events = """
    2024-01-10,ann,address_on_file,,,South
    2024-01-10,bo,address_on_file,,,South
    2026-11-02,ann,final_letter,P1,,
    2026-11-02,bo,final_letter,P2,,
    2026-11-09,bo,returned_mail,,,
    2026-11-10,bo,mailing,,,
    """
  listed = """
    handover,P2,bo,80.00,South,2026-06-02,2027-03-01,notice ended 2026-12-02
    handover,P3,bo,20.00,South,2026-06-02,2027-03-01,no letter: small balance
    needs_letter,P1,ann;bo,300.00,South,2026-06-02,2027-03-01,write by 2027-01-30
    """
  explained = """
    date,event,item,refreshes
    2024-01-10,address_on_file,,no: it didn't come from the owner
    2026-11-02,final_letter,P2,no: the company did it
    2026-11-09,returned_mail,,no: it didn't come from the owner
    2026-11-10,mailing,,no: the company did it
    """
  with_rows(policy_json, items, events, () => {
    expect_list("2026-12-15", listed)
    expect_output("explain book P2 --as-of 2026-12-15 --csv", explained)
  })
}

test "savings go dormant from a slip, and their owner is owed a letter unless it's waived"
    with scenarios {
  items = """
    S1,dee,savings,400.00,2015-07-07,
    S2,dee,savings,49.99,2015-07-07,
    """
  events = """
    2015-07-07,dee,address_on_file,,,South
    2023-09-18,dee,returned_mail,,,
    2023-10-02,dee,mailing,,,
    """
  listed = """
    handover,S2,dee,49.99,South,2026-09-18,2027-03-01,no letter: small balance
    needs_letter,S1,dee,400.00,South,2026-09-18,2027-03-01,write by 2027-01-30
    """
  with_rows(southern_policy, items, events, () => expect_list("2026-12-15", listed))
}

const line_break = "a cell has a line break in it, perhaps from a stray quote"

test "ditto marks among the items are refused, and swallow no money" with scenarios {
  items = """
    {item_headings},memo
    S1,ann,savings,900.00,2015-01-01,,from the old ledger
    S2,bo,savings,500.00,2015-01-01,,"
    S3,cy,savings,70.00,2015-01-01,,"
    """
  with_files(policy_json, "{items}\n", "{event_headings}\n", () => {
    expect_error("totals book --as-of 2026-08-15 --csv", 1, "items.csv: line 3: {line_break}")
  })
}

test "ditto marks among the events are refused, and swallow no contact" with scenarios {
  items = "{item_headings}\nS1,ann,savings,900.00,2015-01-01,\n"
  events = """
    {event_headings},memo
    2015-01-01,ann,address_on_file,,,North,by post
    2020-01-01,ann,mailing,,,,by post
    2026-06-01,ann,final_letter,S1,,,"
    2026-06-10,ann,contact,,,,"
    """
  with_files(policy_json, items, "{events}\n", () => {
    expect_error("list book --as-of 2026-08-15 --csv", 1, "events.csv: line 4: {line_break}")
  })
}

// Ann shares savings with Bo, who has just made a deposit. The items have these last headings.
fn with_shared_savings(headings: Str, cells: Str, scene: fn()) {
  items = """
    {item_headings},{headings}
    J1,ann,savings,900.00,2015-01-01,,{cells}
    S1,bo,savings,10.00,2015-01-01,,{",".repeat(headings.count(","))}
    """
  events = """
    {event_headings}
    2015-01-01,ann,address_on_file,,,North
    2026-06-01,ann,final_letter,J1,,
    2026-08-01,bo,deposit,S1,5.00,
    """
  with_files(policy_json, "{items}\n", "{events}\n", scene)
}

test "a heading that's nearly joint is refused, even beside the real one" with scenarios {
  (headings, cells, wrong) = each(
    ("Joint", "bo", "Joint"),
    ("joint_owners", "bo", "joint_owners"),
    ("joint,second_joint_owner", "bo,cy", "second_joint_owner"),
  )
  with_shared_savings(headings, cells, () => {
    message = "items.csv: the heading \"{wrong}\" has to be exactly joint, or not contain that word"
    expect_error("{each("list book", "explain book J1")} --as-of 2026-08-15 --csv", 1, message)
  })
}

fn with_crlf(lines: Str) -> Text { "{lines}\n".replace("\n", "\r\n") }

test "spaces around joint, quoted cells and a heading Joint among the events are all read"
    with scenarios {
  items = """
    {item_headings}, joint ,memo
    J1,ann,savings,900.00,2015-01-01,,bo,"shared, she says"
    S1,bo,savings,10.00,2015-01-01,,,{`""""`}
    """
  events = """
    {event_headings},Joint
    2015-01-01,ann,address_on_file,,,North,yes
    2026-06-01,ann,final_letter,J1,,,yes
    2026-08-01,bo,deposit,S1,5.00,,yes
    """
  listed = """
    active,J1,ann;bo,900.00,North,2029-08-01,2030-10-31,write from 2030-05-04
    active,S1,bo,15.00,North,2029-08-01,2030-10-31,write from 2030-05-04
    """
  with_files(policy_json, with_crlf(items), with_crlf(events), () => {
    expect_list("2026-08-15", listed)
  })
}

test "a death starts a joint item's returned-mail clock, and doesn't run it out" with scenarios {
  items = """
    J1,ann,savings,900.00,2015-01-01,,bo
    J2,cy,savings,900.00,2015-01-01,,dee
    J3,eli,savings,900.00,2015-01-01,,fay
    J4,gus,savings,900.00,2015-01-01,,hal
    J5,ida,savings,900.00,2015-01-01,,jo
    S1,ann,savings,900.00,2015-01-01,,
    """
  events = """
    2015-01-01,ann,address_on_file,,,South
    2026-08-14,ann,death,,,
    2015-01-01,cy,address_on_file,,,South
    2016-01-01,cy,returned_mail,,,
    2026-08-14,cy,death,,,
    2015-01-01,eli,address_on_file,,,South
    2015-01-01,fay,address_on_file,,,South
    2016-01-01,fay,returned_mail,,,
    2026-08-14,eli,death,,,
    2015-01-01,hal,address_on_file,,,South
    2016-01-01,hal,returned_mail,,,
    2026-08-14,gus,death,,,
    2015-01-01,ida,address_on_file,,,North
    2026-08-14,ida,death,,,
    """
  listed = """
    handover,J2,cy;dee,900.00,South,2019-01-01,2020-03-01,no letter: no working address (overdue)
    handover,J4,gus;hal,900.00,South,2019-01-01,2020-03-01,no letter: no working address (overdue)
    needs_letter,J5,ida;jo,900.00,North,2018-01-01,2018-10-31,write now (no working address) (overdue)
    active,J1,ann;bo,900.00,South,2029-08-14,2030-03-01,no letter: no working address
    active,J3,eli;fay,900.00,South,2029-08-14,2030-03-01,no letter: no working address
    active,S1,ann,900.00,South,2028-08-14,2029-03-01,write from 2028-11-01
    """
  with_rows(policy_json, items, events, () => expect_list("2026-08-15", listed))
}

test "the wait for an owner who has died ends at their death, or at an earlier return"
    with scenarios {
  items = """
    J1,ann,savings,900.00,2015-01-01,,bo
    J2,cy,savings,900.00,2015-01-01,,dee
    J3,eli,savings,900.00,2015-01-01,,fay
    J4,gus,savings,900.00,2015-01-01,,hal
    J5,ida,savings,900.00,2015-01-01,,jo
    """
  events = """
    2015-01-01,ann,address_on_file,,,South
    2022-12-31,ann,death,,,
    2024-05-01,ann,returned_mail,,,
    2015-01-01,cy,address_on_file,,,South
    2016-01-01,cy,returned_mail,,,
    2017-01-01,dee,contact,,,
    2023-01-01,cy,death,,,
    2015-01-01,eli,address_on_file,,,South
    2020-01-01,eli,death,,,
    2024-02-01,fay,contact,,,
    2015-01-01,gus,address_on_file,,,South
    2015-01-01,hal,address_on_file,,,South
    2020-01-01,gus,death,,,
    2015-01-01,ida,address_on_file,,,South
    2024-03-01,ida,death,,,
    2024-06-01,jo,death,,,
    """
  listed = """
    handover,J1,ann;bo,900.00,South,2025-12-31,2026-03-01,no letter: no working address
    waiting,J2,cy;dee,900.00,South,2026-01-01,2027-03-01,no letter: no working address
    active,J3,eli;fay,900.00,South,2027-02-01,2028-03-01,no letter: no working address
    active,J4,gus;hal,900.00,South,,,no clock until mail comes back
    active,J5,ida;jo,900.00,South,2026-06-01,2027-03-01,no letter: no working address
    """
  with_rows(policy_json, items, events, () => expect_list("2026-01-15", listed))
}
