// What the command says when it can't answer, and how it exits.
import server/scenarios { main_host, run_command, write_file }
import ../fixtures { policy_json }
import ../main { events_csv, expect_error, expect_output, western_policy, with_example, with_rows }

test "a mistake in the book prints no report, and exits with 1" with scenarios {
  with_example(() => {
    write_file("book/events.csv", "{events_csv}2026-01-05,eli,withdrawal,PAY-3,640.00,\n")
    message = "item PAY-3: 640.00 was taken on 2026-01-05, when it held 0.00"
    expect_error("list book --as-of 2026-08-15", 1, message)
  })
}

test "an overdrawn item is refused even if it's made good that day, and can still be explained"
    with scenarios {
  items = """
    J1,ann,savings,100.00,2023-04-01,,bo
    P1,bo,payroll,80.00,2023-04-01,,
    """
  events = """
    2024-01-05,bo,contact,P1,,
    2024-01-05,ann,withdrawal,J1,100.01,
    2024-01-05,bo,automatic_credit,J1,0.01,
    2024-06-01,ann,death,,,
    2024-06-02,ann,contact,,,
    2024-07-01,ann,estate_contact,,,
    """
  explained = """
    date        owner  event             item  refreshes
    2024-01-05  bo     contact           P1    no: it isn't about this item
    2024-01-05  ann    withdrawal        J1    yes
    2024-01-05  bo     automatic_credit  J1    no: the company did it
    2024-06-01  ann    death                   no: it didn't come from the owner
    2024-06-02  ann    contact                 no: the owner had died
    2024-07-01  ann    estate_contact          yes
    """
  with_rows(policy_json, items, events, () => {
    message = "item J1: 100.01 was taken on 2024-01-05, when it held 100.00"
    expect_error("totals book --as-of 2026-08-15", 1, message)
    expect_output("explain book J1 --as-of 2026-08-15", explained)
  })
}

test "a type with no period is refused only for an item that holds money" with scenarios {
  policy = western_policy.replace(`, "savings": { "months": 24 }`, "")
  items = """
    S0,ann,savings,0.00,2020-01-10,
    S1,ann,savings,5.00,2020-01-10,
    """
  with_rows(policy, items, "", () => {
    message = "item S1: West has no dormancy period for savings"
    expect_error("list book --as-of 2027-04-15", 1, message)
  })
}

test "letters refuses a mistake in the items" with scenarios {
  with_rows(policy_json, "J1,ann,savings,5000.00,2023-04-01,,bo; ann", "", () => {
    message = "items.csv: line 2: one of the item's owners is named twice"
    expect_error("letters book --as-of 2026-08-15 --csv", 1, message)
  })
}

test "letters refuses a review that fails, and a missing file" with scenarios {
  items = "J1,ann,savings,5.00,2023-04-01,,bo"
  with_rows(policy_json, items, "2024-01-01,bo,withdrawal,J1,6.00,", () => {
    message = "item J1: 6.00 was taken on 2024-01-01, when it held 5.00"
    expect_error("letters book --as-of 2026-08-15", 1, message)
    expect run_command("letters x --as-of 2026-08-15").exit_code == 2
  })
}

test "a missing file or a wrong option exits with 2" with scenarios {
  with_example(() => {
    message = "\"x/policy.json\": no such file or folder"
    expect_error("list x --as-of 2026-08-15", 2, message)
    expect run_command("list book --as-of 2026-02-30").exit_code == 2
  })
}

test "a book with no file of events isn't taken for one with no events" with scenarios {
  with_rows(policy_json, "", "", () => {
    main_host().edit_disk(disk => { _ = disk.files.swap_remove("book/events.csv") })
    message = `"book/events.csv": no such file or folder`
    expect_error("totals book --as-of 2026-08-15", 2, message)
  })
}
