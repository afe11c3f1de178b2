// What the command says when it can't answer, and how it exits.
import server/scenarios { run_command, write_file }
import ../fixtures { policy_json }
import ../main { events_csv, expect_error, with_example, with_rows }

test "a mistake in the book prints no report, and exits with 1" with scenarios {
  with_example(() => {
    write_file("book/events.csv", "{events_csv}2026-01-05,eli,withdrawal,PAY-3,640.00,\n")
    message = "item PAY-3: 640.00 was taken on 2026-01-05, when it held 0.00"
    expect_error("list book --as-of 2026-08-15", 1, message)
  })
}

test "letters refuses a mistake in the items" with scenarios {
  with_rows(policy_json, "J1,ann,savings,5000.00,2023-04-01,,bo; ann", "", () => {
    message = "items.csv: line 2: one of the item's owners is named twice"
    expect_error("letters book --as-of 2026-08-15 --csv", 1, message)
  })
}

test "letters refuses a review that fails, and a missing file" with scenarios {
  items = "J1,ann,savings,5.00,2023-04-01,,bo"
  with_rows(policy_json, items, "2024-01-01,bo,withdrawal,J1,6.00,", () => {
    message = "item J1: 6.00 was taken on 2024-01-01, when it held 5.00"
    expect_error("letters book --as-of 2026-08-15", 1, message)
    expect run_command("letters x --as-of 2026-08-15").exit_code == 2
  })
}

test "a missing file or a wrong option exits with 2" with scenarios {
  with_example(() => {
    message = "\"x/policy.json\": no such file or folder"
    expect_error("list x --as-of 2026-08-15", 2, message)
    expect run_command("list book --as-of 2026-02-30").exit_code == 2
  })
}
