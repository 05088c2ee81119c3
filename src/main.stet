// The command that drives the library in src/resplit.
import cli
import io
import system
import ./entries { Mistake }
import ./journal { Journal }
import ./report
import ./resplit/preview { Preview }

// Resplits a couple's past spending, and says who owes whom.
data Options {
  file: cli.FileOrDash,  // the journal, or - for standard input
  expenses: Bool,        // list each expense with its two shares
}

Options is cli.Cli { file as "JOURNAL" }

fn answer(text: Str, options: Options) -> Text {
  book = journal.parse(text)
  describe(book, options) catch missing {
    entries.reject(journal.explain_no_income(missing, book.names))
  }
}

fn describe(book: Journal, options: Options) -> Text {
  preview = Preview(book.ledger, book.proposed else [])
  var sections = List<Text>()
  if options.expenses {
    sections.push(report.each_expense(preview.after, book.names))
  }

  sections.push(report.summary(preview, book.names))
  sections.join("\n")
}

fn complain(exit_code: u8, message: Str) -> u8 {
  io.report(exit_code, "resplit: {system.unquoted_line(message)}")
}

fn main() -> u8 {
  options = cli.read<Options>("resplit") catch e { return cli.report(e) }
  input = io.reader_or_stdin(options.file.path()).read_all() catch e { return complain(2, "{e}") }
  text = input.utf8() else return complain(1, "the journal isn't UTF-8")
  output = answer(text, options) catch e { return complain(1, e.message) }
  io.write_stdout(output) catch e { return complain(3, "the output is incomplete: {e}") }
  0
}
