// The command that drives the library. It reads a book from a folder, and changes nothing.
import cli
import io
import system
import time { Date }
import unclaimed { Book, explain, letters_of, review, totals_of }
import ./command/input
import ./command/sheets { Sheet }

// Decides when owners must be contacted, and which jurisdiction receives their unclaimed money.
data Options {
  as_of: Date,   // the day to report on
  as_csv: Bool,  // print CSV, for a spreadsheet
  command: Command,
}

type Command =
  | list(folder: cli.File)                 // list the items, with the most urgent first
  | letters(folder: cli.File)              // list whom to write to
  | totals(folder: cli.File)               // add up where the money is
  | explain(folder: cli.File, item: Text)  // say which events refreshed an item

Options is cli.Cli {
  as_of as "--as-of DATE", as_csv as "--csv", command as "COMMAND"
}

fn load(folder: cli.File) -> Book {
  input.read_book(read_file(folder, :policy), read_file(folder, :items), read_file(folder, :events))
}

fn read_file(folder: cli.File, file: input.File) -> Text {
  io.read_text("{folder.path()}/{file.file_name}")
}

fn run(command: Command, today: Date) -> Sheet {
  match command {
    :list(folder) => sheets.list_sheet(review(load(folder), today), today)
    :letters(folder) => sheets.letters_sheet(letters_of(review(load(folder), today)))
    :totals(folder) => sheets.totals_sheet(totals_of(review(load(folder), today)))
    :explain(folder, item) => {
      book = load(folder)
      findings = explain(book, item, today)
      sheets.findings_sheet(findings, book.items[item])
    }
  }
}

fn report_error(exit_code: u8, message: Str) -> u8 {
  io.report(exit_code, "unclaimed: {system.unquoted_line(message)}")
}

fn main() -> u8 {
  options = cli.read<Options>("unclaimed") catch e { return cli.report(e) }
  sheet = run(options.command, options.as_of) catch e {
    return report_error(if e is io.Error(_) { 2 } else { 1 }, "{e}")
  }

  output = if options.as_csv { sheet.to_csv() } else { sheet.to_table() }
  io.with_stdout(print => print(output)) catch e {
    return report_error(3, "the output is incomplete: {e}")
  }

  0
}
