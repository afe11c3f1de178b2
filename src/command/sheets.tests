import unclaimed { Item, review }
import ../fixtures { anns, book_of, date }

// What `list --csv` prints for a closed item with these owners, without the headings.
fn csv_row(owner: Str, joint: List<Text>) -> Text {
  today = date("2021-01-01")
  book = book_of([Item { ..anns("S1", "savings", 0), owner, joint }])
  list_sheet(review(book, today), today).to_csv().lines()[1]
}

test "a joint item's owners need no quotes" {
  expect csv_row("ann", ["bo", "mary lou"]) == "closed,S1,ann;bo;mary lou,0.00,,,,"
}

test "any other semicolon is still quoted" { expect csv_row("ann;bo", []).contains(`"ann;bo"`) }

test "no owner's name can run as a formula, or break its row" {
  formula = each("=1+1", "@SUM(A1)", "+cmd", "-cmd")
  expect csv_row("ann", [formula]).contains("\"ann;'{formula}\"")
  expect csv_row(formula, ["bo"]).contains("\"'{formula};bo\"")
  expect csv_row("ann", ["Lee, Bo"]).contains(`"ann;Lee, Bo"`)
}
