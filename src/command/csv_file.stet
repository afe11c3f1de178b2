// Reads a CSV file strictly, so that no row or column of it is lost without a word.
import csv

pub type BadHeading = near_miss(heading: Text, column: Text) | missing(column: Text)

BadHeading is Shown {
  fn text(self) -> Text {
    match self {
      :near_miss(heading, column) =>
        "the heading \"{heading}\" has to be exactly {column}, or not contain that word"
      :missing(column) => "there's no column named {column}"
    }
  }
}

pub data BadLine { line: Int, problem: Text }

BadLine is Shown {
  fn text(self) -> Text { "line {@line}: {@problem}" }
}

// Checks all that a file's first line must be, and returns a reader for the rows after it. The
// first mistake in this order is the one that's reported.
pub fn read_headings(text: Str, columns: [Text], optional_columns: [Str]) -> csv.Reader {
  // It's valid CSV, on one line. A plain reader tries it, since a named one doesn't say which line
  // its headings began on.
  var first_line = csv.reader(text, ',')
  _ = next_row(edit first_line)
  headings = first_line.row

  // No heading is nearly that of an optional column, which wouldn't be missed. `decode_row` keeps a
  // form feed that `names_column` drops, and so would ignore that column too.
  for column in optional_columns {
    for heading in headings {
      is_exact = names_column(heading, column) and not heading.contains("\u{c}")
      if heading.lower_ascii().contains(column) and not is_exact {
        fail BadHeading.near_miss(heading, column)
      }
    }
  }

  // No two headings are the same, which a named reader checks.
  rows = csv.named_reader(text, ',')

  // Every other column is there, even with no rows, or an empty file would pass for silence.
  for column in columns.filter(each => not optional_columns.has(each)) {
    if not headings.any(heading => names_column(heading, column)) {
      fail BadHeading.missing(column)
    }
  }

  rows
}

fn names_column(heading: Str, column: Str) -> Bool { heading.trim() == column }

// Moves to the next row that has a filled cell, or returns false at the end of the file.
pub inline fn next_filled_row(edit rows: csv.Reader) -> Bool {
  loop {
    has_row = next_row(edit rows) catch csv.ParseError(e) {
      fail BadLine { line: e.line, problem: "{e.kind.message()}" }
    }

    if not has_row { return false }
    if not rows.row.all(cell => cell.is_blank()) { return true }
  }
}

pub inline fn decode_row<Row: csv.Csv + Owned>(rows: csv.Reader, optional_columns: [Str]) -> Row {
  rows.decode<Row>(csv.RecordOptions {
    allow_missing: optional_columns,
    trim_cells: true,
  }) catch e {
    hint = if e.hint.is_empty() { "" } else { " ({e.hint})" }
    fail BadLine { line: e.line, problem: "{e.column}: {e.message}{hint}" }
  }
}

// A row is one line. CSV lets a quoted cell go on, but then two ditto marks swallow the rows
// between.
fn next_row(edit rows: csv.Reader) -> Bool {
  has_row = rows.next() catch e {
    // A row that went wrong on a later line had already run past its own.
    if e.line > rows.line { fail line_break_at(rows.line) }
    fail e
  }

  if has_row and rows.row.any(cell => cell.bytes.find_in(line_breaks) is not none) {
    fail line_break_at(rows.line)
  }

  has_row
}

const line_breaks = ascii_set("\r\n")

fn line_break_at(line: Int) -> BadLine {
  BadLine { line, problem: "a cell has a line break in it, perhaps from a stray quote" }
}
