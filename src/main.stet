// The command that drives the library in src/resplit.
import cli
import io
import system
import time { YearMonth }
import ./entries { Mistake }
import ./journal { Journal }
import ./report
import ./resplit/adopted
import ./resplit/budget { typical_month }
import ./resplit/catch_up { AlreadyCounted, NeverClears }
import ./resplit/incomes { NoIncome }
import ./resplit/ledger { Refusal }
import ./resplit/preview { Preview }
import ./resplit/shares { Amount }

// Resplits a couple's past spending, and says who owes whom.
data Options {
  file: cli.FileOrDash,   // the journal, or - for standard input
  expenses: Bool,         // list each expense with its two shares
  limit: WrittenAmount?,  // plan a catch-up, in which whoever owes pays at most this extra a month
  from: YearMonth?,       // start it in this month, and not after the last entry or final month
} where from is none or limit is not none, "--from needs --limit"

Options is cli.Cli {
  file as "JOURNAL", limit as "--limit AMOUNT", from as "--from YYYY-MM"
}

// An amount on the command line, which is read just as one in a journal is.
data WrittenAmount { amount: Amount }

WrittenAmount is Shown, FromText {
  misfit = "has to be an amount like 1200 or 12.50"

  fn text(self) -> Text { @amount.text() }

  fn read(text: Str) -> WrittenAmount? {
    amount = entries.read_amount(text) catch Mistake(_) { return none }
    WrittenAmount { amount }
  }
}

fn answer(text: Str, options: Options) -> Text {
  book = journal.parse(text)
  describe(book, options) catch e {
    entries.reject(match e {
      NoIncome(missing) => journal.explain_no_income(missing, book.names)
      Refusal(refusal) => "there's no plan, since {refusal}"
      AlreadyCounted(counted) =>
        "there's no plan, since {counted.month} is already part of the balance: start after it"
      NeverClears(_) => "no temporary split would clear the balance: the limit, or the other "
        + "partner's share of everyday spending, is too small"
    })
  }
}

fn describe(book: Journal, options: Options) -> Text {
  // Every figure comes from one preview of the whole journal.
  claim Preview.new.calls.size <= 1
  claim before Preview.new(given, changes) {
    identical(given, book.ledger) and changes == book.proposed
  }

  // An adopted plan is followed on the figures after the resplit, and is never left out.
  claim before adopted.progress(lines, stated) {
    lines == book.ledger.plan_lines and any Preview.new returned shown { stated == shown.after }
  }

  claim before report.adopted_plan(printed, _) {
    any adopted.progress returned found { found == printed }
  }

  claim if succeeds and not book.ledger.plan_lines.is_empty() { report.adopted_plan called }

  // A forecast is for the debt after the resplit, under the new terms and the limit that was asked
  // for.
  claim before catch_up.plan(given, owed, most, first_month, _) {
    options.limit?.amount == most
      and (options.from is none or options.from == first_month)
      and any Preview.new returned shown {
        identical(given, shown.changed) and shown.after.debt() == owed
      }
  }

  claim before report.forecast(printed, debtor, _) {
    any catch_up.plan(_, owed, _, _, _) returned found {
      printed == found and debtor == owed.debtor
    }
  }

  // A forecast that was asked for is left out only if they're even.
  claim if succeeds and options.limit is not none {
    report.forecast called or any Preview.new returned shown { shown.after.debt() is none }
  }

  preview = book.preview()
  var sections = List<Text>()
  if options.expenses {
    sections.push(report.each_expense(preview.after, book.names))
  }

  sections.push(report.summary(preview, book.names))
  if adopted.progress(book.ledger.plan_lines, preview.after) is some(progress) {
    sections.push(report.adopted_plan(progress, book.names))
  }

  if options.limit is some(limit) and preview.after.debt() is some(debt) {
    start = options.from else preview.after.next_month() else fail NeverClears {}
    steps = catch_up.plan(preview.changed, debt, limit.amount, start, typical_month(preview.after))
    sections.push(report.forecast(steps, debt.debtor, book.names))
  }

  sections.join("\n")
}

fn complain(exit_code: u8, message: Str) -> u8 {
  io.report(exit_code, "resplit: {system.unquoted_line(message)}")
}

fn main() -> u8 {
  options = cli.read<Options>("resplit") catch e { return cli.report(e) }
  input = io.reader_or_stdin(options.file.path()).read_all() catch e { return complain(2, "{e}") }
  text = input.utf8() else return complain(1, "the journal isn't UTF-8")
  output = answer(text, options) catch e { return complain(1, e.message) }
  io.write_stdout(output) catch e { return complain(3, "the output is incomplete: {e}") }
  0
}
