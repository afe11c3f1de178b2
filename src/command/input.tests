import ../fixtures { anns, on, policy_json }

const items = "item,owner,type,amount,opened,payable\nS1,ann,savings,100,2020-01-15,\n"
const event_header = "date,owner,event,item,amount,jurisdiction\n"

test "each event is read from its cells" {
  (cells, action): (Str, Action) = each(
    ("contact,,,", :contact(none)),
    ("estate_contact,S1,,", :estate_contact("S1")),
    ("address_change,,,foreign", :address_change(:foreign)),
    ("deposit, S1 ,1.5,", :deposit("S1", 1.50)),
    ("withdrawal,S1,2,", :withdrawal("S1", 2)),
    ("mailing,,,", :mailing(none)),
    ("final_letter,S1,,", :final_letter("S1")),
    ("automatic_credit,S1,0.01,", :automatic_credit("S1", 0.01)),
    ("automatic_payment,S1,3,", :automatic_payment("S1", 3)),
    ("handover,S1,4,South", :handover("S1", 4, "South")),
    ("address_on_file,,,North", :address_on_file(:within("North"))),
    ("returned_mail,S1,,", :returned_mail("S1")),
    ("death,,,", :death),
  )
  book = read_book(policy_json, items, "{event_header},,,,,\r\n2021-01-01,ann,{cells}\r\n")
  expect book.items.values() == [anns("S1", "savings")]
  expect book.events == [on("2021-01-01", action)]
}

fn problem_with(policy: Str, items_csv: Str, events_csv: Str) -> Text {
  _ = read_book(policy, items_csv, events_csv) catch e { return "{e}" }
  "none"
}

fn event_problem(row: Str) -> Text { problem_with(policy_json, items, "{event_header}{row}") }

test event_problem {
  "2021-01-01,ann,deposit,S1,,"    => "events.csv: line 2: this event needs its amount"
  "2021-01-01,ann,final_letter,,," => "events.csv: line 2: this event needs its item"
  "2021-01-01,ann,contact,,,South" => "events.csv: line 2: this event takes no jurisdiction"
  "2021-01-01,ann,contact,S1,5,"   => "events.csv: line 2: this event takes no amount"
  "2021-01-01,anne,contact,,,"     => "events.csv: line 2: no item has that owner"
}

test "a cell that can't be read is refused, with its line" {
  row = each(
    "2021-02-30,ann,contact,,,",
    "2021-01-01,ann,fee,S1,5,",
    "2021-01-01,ann,deposit,S1,-5,",
    "2021-01-01,ann,deposit,S1,0.001,",
    "2021-01-01,ann,deposit,S1,1,000,",
  )
  expect event_problem(row).starts_with("events.csv: line 2")
}

test "an empty file isn't taken for a book with no events" {
  expect problem_with(policy_json, items, "") == "events.csv: there's no column named date"
  expect problem_with(policy_json, items, event_header) == "none"
}

test "a jurisdiction can't be mistaken for a foreign address" {
  expect problem_with(policy_json.replace("South", "foreign"), items, event_header)
    == "policy.json: a jurisdiction can't be named foreign"
}

// The owners of an item of Ann's with this `joint` cell, or why it's refused.
fn owners_with(cell: Str) -> Text {
  items_csv = "item,owner,type,amount,opened,payable, joint\nS1,ann,savings,1,2020-01-15,,{cell}"
  book = read_book(policy_json, items_csv, event_header) catch e { return "{e}" }
  book.items["S1"].owners().join("|")
}

test owners_with {
  ""               => "ann"
  "  "             => "ann"
  "bo"             => "ann|bo"
  " dee ; bo; Ann" => "ann|dee|bo|Ann"
  "mary lou"       => "ann|mary lou"
  ";"              => "items.csv: line 2: one of the item's owners has an empty name"
  "bo;"            => "items.csv: line 2: one of the item's owners has an empty name"
  "bo; ;cy"        => "items.csv: line 2: one of the item's owners has an empty name"
  "bo; bo"         => "items.csv: line 2: one of the item's owners is named twice"
  "bo; ann"        => "items.csv: line 2: one of the item's owners is named twice"
}
