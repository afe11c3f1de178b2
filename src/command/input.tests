import unicode
import ../fixtures { anns, on, policy_json }

const items = "item,owner,type,amount,opened,payable\nS1,ann,savings,100,2020-01-15,\n"
const event_header = "date,owner,event,item,amount,jurisdiction\n"

test "each event is read from its cells" {
  (cells, action): (Str, Action) = each(
    ("contact,,,", :contact(none)),
    ("estate_contact,S1,,", :estate_contact("S1")),
    ("address_change,,,foreign", :address_change(:foreign)),
    ("deposit, S1 ,1.5,", :deposit("S1", 1.50)),
    ("withdrawal,S1,2,", :withdrawal("S1", 2)),
    ("mailing,,,", :mailing(none)),
    ("final_letter,S1,,", :final_letter("S1")),
    ("automatic_credit,S1,0.01,", :automatic_credit("S1", 0.01)),
    ("automatic_payment,S1,3,", :automatic_payment("S1", 3)),
    ("handover,S1,4,South", :handover("S1", 4, "South")),
    ("address_on_file,,,North", :address_on_file(:within("North"))),
    ("returned_mail,S1,,", :returned_mail("S1")),
    ("death,,,", :death),
  )
  book = read_book(policy_json, items, "{event_header},,,,,\r\n2021-01-01,ann,{cells}\r\n")
  expect book.items.values() == [anns("S1", "savings")]
  expect book.events == [on("2021-01-01", action)]
}

fn problem_with(policy: Str, items_csv: Str, events_csv: Str) -> Text {
  _ = read_book(policy, items_csv, events_csv) catch e { return "{e}" }
  "none"
}

fn event_problem(row: Str) -> Text { problem_with(policy_json, items, "{event_header}{row}") }

test event_problem {
  "2021-01-01,ann,deposit,S1,,"    => "events.csv: line 2: this event needs its amount"
  "2021-01-01,ann,final_letter,,," => "events.csv: line 2: this event needs its item"
  "2021-01-01,ann,contact,,,South" => "events.csv: line 2: this event takes no jurisdiction"
  "2021-01-01,ann,contact,S1,5,"   => "events.csv: line 2: this event takes no amount"
  "2021-01-01,anne,contact,,,"     => "events.csv: line 2: no item has that owner"
}

test "a cell that can't be read is refused, with its line" {
  row = each(
    "2021-02-30,ann,contact,,,",
    "2021-01-01,ann,fee,S1,5,",
    "2021-01-01,ann,deposit,S1,-5,",
    "2021-01-01,ann,deposit,S1,0.001,",
    "2021-01-01,ann,deposit,S1,1,000,",
  )
  expect event_problem(row).starts_with("events.csv: line 2")
}

test "an empty file isn't taken for a book with no events" {
  expect problem_with(policy_json, items, "") == "events.csv: there's no column named date"
  expect problem_with(policy_json, items, event_header) == "none"
}

test "a jurisdiction can't be mistaken for a foreign address" {
  expect problem_with(policy_json.replace("South", "foreign"), items, event_header)
    == "policy.json: a jurisdiction can't be named foreign"
}

// The owners of an item of Ann's with this `joint` cell, or why it's refused.
fn owners_with(cell: Str) -> Text {
  items_csv = "item,owner,type,amount,opened,payable, joint\nS1,ann,savings,1,2020-01-15,,{cell}"
  book = read_book(policy_json, items_csv, event_header) catch e { return "{e}" }
  book.items["S1"].owners().join("|")
}

test owners_with {
  ""               => "ann"
  "  "             => "ann"
  "bo"             => "ann|bo"
  " dee ; bo; Ann" => "ann|dee|bo|Ann"
  "mary lou"       => "ann|mary lou"
  ";"              => "items.csv: line 2: one of the item's owners has an empty name"
  "bo;"            => "items.csv: line 2: one of the item's owners has an empty name"
  "bo; ;cy"        => "items.csv: line 2: one of the item's owners has an empty name"
  "bo; bo"         => "items.csv: line 2: one of the item's owners is named twice"
  "bo; ann"        => "items.csv: line 2: one of the item's owners is named twice"
}

// What a person might type in a column that's ignored.
table Memo     | cell: Str            | is_sound: Bool {
  empty        | ""                   | true
  plain        | "by post"            | true
  quoted       | `"shared, she says"` | true
  one_quote    | `""""`               | true
  ditto        | `"`                  | false
  left_open    | `"see below`         | false
  inches       | `5"`                 | false
  with_lf      | "\"a\nb\""           | false
  with_crlf    | "\"a\r\nb\""         | false
  with_cr      | "\"a\rb\""           | false
  only_a_break | "\"\n\""             | false
}

// A line of a file. Only a `filled` one says anything.
type Line = filled(Memo) | commas | blank

fn line_named_in(problem: Str) -> Int? {
  rest = try problem.cut_text("line ").1
  unicode.split_prefix_where(rest, c => c.is_digit()).0.to_int()
}

test "each filled line is read as one record, or the first unsound one is named" (
  are_items: Bool,
  has_crlf: Bool,
  blanks_on_top: Bool,
  heading: Memo,
  body: List<Line>,
) {
  var lines: List<Text> = if blanks_on_top { ["", ""] } else { [] }
  columns = if are_items { items } else { event_header }
  lines.push("{columns.lines()[0]},{heading.cell}")
  var first_unsound: Int? = if heading.is_sound { none } else { lines.size }
  var filled = List<Text>()
  for line in body {
    number = lines.size + 1
    match line {
      :blank => lines.push("")
      :commas => lines.push(",,,,,,")
      :filled(memo) => {
        cells = if are_items {
          "S{number},ann,savings,{number},2020-01-15,"
        } else {
          "2021-01-01,ann,deposit,S1,{number},"
        }

        lines.push("{cells},{memo.cell}")
        filled.push("{number}.00")
        if not memo.is_sound and first_unsound is none { first_unsound = number }
      }
    }
  }

  text = lines.join(if has_crlf { "\r\n" } else { "\n" })
  (items_csv, events_csv) = if are_items { (text, event_header) } else { (items, text) }
  if first_unsound is some(number) {
    problem = problem_with(policy_json, items_csv, events_csv)
    expect problem.starts_with(if are_items { "items.csv: " } else { "events.csv: " })
    expect line_named_in(problem) == number
  } else {
    book = read_book(policy_json, items_csv, events_csv)
    amounts = book.items.values().filter(_ => are_items).map(item => item.amount)
      + book.events.map(event => event.action.inflow())
    expect amounts.map(amount => "{amount}") == filled
  }
}

test "a row that runs on is named by its first line, even if it goes wrong on a later one" {
  rows = each(
    "2021-01-01,ann,contact,,,\"\n2021-01-02,ann,contact,\"S1\",,\n",
    "2021-01-01,ann,contact,\"S1\n\",,\"\n",
    "2021-01-01,ann,contact,,,\"\r\"\n2021-01-02,ann,contact,,,\"\n",
    ",,,,,\"\n\"\n",
  )
  expect event_problem("\n{rows}")
    == "events.csv: line 3: a cell has a line break in it, perhaps from a stray quote"
}

// What might stand before or after the word in a heading.
table Affix      | text: Str | is_space: Bool {
  nothing        | ""        | true
  spaces         | "  "      | true
  tab            | "\t"      | true
  form_feed      | "\u{c}"   | false
  no_break_space | "\u{a0}"  | false
  letter         | "s"       | false
  word           | " owner " | false
  number         | "_2"      | false
}

test "a column that speaks of joint owners is read, or refused by its heading" (
  capitals: [Bool; 5],
) {
  (before, after) = (each(Affix.all), each(Affix.all))
  var word = copy "joint".bytes
  if each(false, true) {
    for at, is_capital in capitals {
      if is_capital { word[at] -= 'a' - 'A' }
    }
  }

  heading = "{before.text}{word.utf8_lossy()}{after.text}"
  columns = "item,owner,type,amount,opened,payable,{heading}"
  row = "S1,ann,savings,1,2020-01-15,,bo"
  if word == "joint".bytes and before.is_space and after.is_space {
    book = read_book(policy_json, "{columns}\n{row}", event_header)
    expect book.items["S1"].joint == ["bo"]
  } else {
    for items_csv in [
      columns,
      "{columns}\n{row}",
      "{columns},joint\n{row},cy",
      "{columns},{heading}",
    ] {
      expect problem_with(policy_json, items_csv, event_header)
        .starts_with("items.csv: the heading \"{heading}\" ")
    }
  }
}

fn heading_problem(text: Str) -> Text { problem_with(policy_json, text, event_header) }

test "of several mistakes in the headings, the same one is always reported first" {
  expect heading_problem("memo,memo,Joint,\"a\nb\"")
    == "items.csv: line 1: a cell has a line break in it, perhaps from a stray quote"
  expect heading_problem("memo,memo,Joint")
    == `items.csv: the heading "Joint" has to be exactly joint, or not contain that word`
  expect heading_problem("memo,memo") == "items.csv: two columns have the same name, on line 1"
  expect heading_problem("memo,item\n\"") == "items.csv: there's no column named owner"
}

test "a form feed beside a required heading is only refused once there's a row to read" {
  headings = "item,owner,type,amount,opened,payable\u{c}\n"
  expect heading_problem(headings) == "none"
  expect heading_problem("{headings}S1,ann,savings,1,2020-01-15,2030-01-01")
    .starts_with("items.csv: line 2: payable: there's no column with this name")
}
