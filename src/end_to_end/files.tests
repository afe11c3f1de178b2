// How the files' headings and lines are read.
import server/scenarios
import ../fixtures { policy_json }
import ../main {
  event_headings, expect_error, expect_list, expect_output, item_headings, with_files,
}

fn with_crlf(lines: Str) -> Text { "{lines}\n".replace("\n", "\r\n") }

test "columns may come in any order, among blank headings, blank rows and spaces" with scenarios {
  items = """
    \u{feff}joint\t, payable,opened,amount,type,owner,item,,

     bo ; Cy ,,2025-03-14,812.4,payroll, ann ,P1,,
    ,,,,,,,,
    """
  events = """
    owner,date,jurisdiction,amount,item,event
    ann,2020-01-01,North,,,address_on_file
    bo,2026-06-01,,,P1,final_letter
    """
  letters = """
    owner  item    held  jurisdiction  write_by    note
    Cy     P1    812.40  North         2026-09-01  no working address
    ann    P1    812.40  North         2026-09-01
    """
  with_files(policy_json, with_crlf(items), events, () => {
    expect_output("letters book --as-of 2026-08-15", letters)
  })
}

test "a missing column is refused, even in a file with no rows" with scenarios {
  with_files(policy_json, "item,owner,type,amount,opened,joint\n", "{event_headings}\n", () => {
    expect_error("list book --as-of 2026-08-15", 1, "items.csv: there's no column named payable")
  })
}

// Ann shares savings with Bo, who has just made a deposit. The items have these last headings.
fn with_shared_savings(headings: Str, cells: Str, scene: fn()) {
  items = """
    {item_headings},{headings}
    J1,ann,savings,900.00,2015-01-01,,{cells}
    S1,bo,savings,10.00,2015-01-01,,{",".repeat(headings.count(","))}
    """
  events = """
    {event_headings}
    2015-01-01,ann,address_on_file,,,North
    2026-06-01,ann,final_letter,J1,,
    2026-08-01,bo,deposit,S1,5.00,
    """
  with_files(policy_json, "{items}\n", "{events}\n", scene)
}

test "a heading that's nearly joint is refused, even beside the real one" with scenarios {
  (headings, cells, wrong) = each(
    ("Joint", "bo", "Joint"),
    ("joint_owners", "bo", "joint_owners"),
    ("joint,second_joint_owner", "bo,cy", "second_joint_owner"),
  )
  with_shared_savings(headings, cells, () => {
    message = "items.csv: the heading \"{wrong}\" has to be exactly joint, or not contain that word"
    expect_error("{each("list book", "explain book J1")} --as-of 2026-08-15 --csv", 1, message)
  })
}

test "spaces around joint, quoted cells and a heading Joint among the events are all read"
    with scenarios {
  items = """
    {item_headings}, joint ,memo
    J1,ann,savings,900.00,2015-01-01,,bo,"shared, she says"
    S1,bo,savings,10.00,2015-01-01,,,{`""""`}
    """
  events = """
    {event_headings},Joint
    2015-01-01,ann,address_on_file,,,North,yes
    2026-06-01,ann,final_letter,J1,,,yes
    2026-08-01,bo,deposit,S1,5.00,,yes
    """
  listed = """
    active,J1,ann;bo,900.00,North,2029-08-01,2030-10-31,write from 2030-05-04
    active,S1,bo,15.00,North,2029-08-01,2030-10-31,write from 2030-05-04
    """
  with_files(policy_json, with_crlf(items), with_crlf(events), () => {
    expect_list("2026-08-15", listed)
  })
}

const line_break = "a cell has a line break in it, perhaps from a stray quote"

test "ditto marks among the items are refused, and swallow no money" with scenarios {
  items = """
    {item_headings},memo
    S1,ann,savings,900.00,2015-01-01,,from the old ledger
    S2,bo,savings,500.00,2015-01-01,,"
    S3,cy,savings,70.00,2015-01-01,,"
    """
  with_files(policy_json, "{items}\n", "{event_headings}\n", () => {
    expect_error("totals book --as-of 2026-08-15 --csv", 1, "items.csv: line 3: {line_break}")
  })
}

test "ditto marks among the events are refused, and swallow no contact" with scenarios {
  items = "{item_headings}\nS1,ann,savings,900.00,2015-01-01,\n"
  events = """
    {event_headings},memo
    2015-01-01,ann,address_on_file,,,North,by post
    2020-01-01,ann,mailing,,,,by post
    2026-06-01,ann,final_letter,S1,,,"
    2026-06-10,ann,contact,,,,"
    """
  with_files(policy_json, items, "{events}\n", () => {
    expect_error("list book --as-of 2026-08-15 --csv", 1, "events.csv: line 4: {line_break}")
  })
}
