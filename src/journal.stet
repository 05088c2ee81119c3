// Replays a journal into a ledger, in the order in which its lines were written.
import unicode
import ./entries { Entry, Mistake, Names, reject }
import ./resplit/incomes { NoIncome }
import ./resplit/ledger { Ledger, NoSuchExpense, Refusal, StaleMark }
import ./resplit/preview { Preview }
import ./resplit/terms { Change }

pub type Journal {
  pub readonly names: Names,
  pub readonly ledger: Ledger,               // What came above the `resplit` line.
  pub readonly proposed: List<Change> = [],  // What came below it.
  has_resplit: Bool = false,
}

// Compares the ledger before and after the changes that are proposed.
pub fn Journal.preview(self) -> Preview { Preview(@ledger, @proposed) }

pub fn parse(text: Str) -> Journal {
  // A line that can't be read or recorded is never skipped.
  claim if succeeds {
    entries.read_names never failed
      and entries.read_entry never failed
      and Journal.record never failed
      and Ledger.add_expense never failed
      and Ledger.cancel_expense never failed
      and Ledger.add_settle_up never failed
      and Ledger.mark_final never failed
      and Ledger.adopt never failed
  }

  plain = text.trim_prefix("\u{feff}").replace("\r\n", "\n")
  var started: Journal? = none
  for index, line in unicode.split_where(plain, is_line_break) {
    words = entries.words_of(line)
    if words.is_empty() { continue }
    add_line(edit started, words) catch e { reject("line {index + 1}: {e.message}") }
  }

  started else reject("the journal is empty")
}

// Whatever an editor may show as a new line is one, or its entry would be taken for part of a note.
fn is_line_break(char: Char) -> Bool {
  char is '\n' | '\r' | '\u{b}' | '\u{c}' | '\u{85}' | '\u{2028}' | '\u{2029}'
}

fn add_line(edit started: Journal?, words: [Str]) {
  if edit started is some(journal) {
    entry = entries.read_entry(words, journal.names)
    journal.record(entry) catch e {
      match e {
        Mistake(mistake) => fail mistake
        Refusal(refusal) => reject("{refusal}")
        NoSuchExpense(_) => reject(
          "no expense above is left with this kind, date, payer, amount, category and note or name"
        )
        StaleMark(stale) => reject(explain_stale_mark(stale, journal.names))
        NoIncome(missing) => reject(explain_no_income(missing, journal.names))
      }
    }
  } else {
    started = Journal { names: entries.read_names(words), ledger: Ledger() }
  }
}

fn Journal.record(edit self, entry: Entry) {
  if @has_resplit { return @propose(entry) }
  match entry {
    :expense(expense) => @ledger.add_expense(expense)
    :cancel(expense) => @ledger.cancel_expense(expense)
    :settle_up(settle_up) => @ledger.add_settle_up(settle_up)
    :mark_final(month, partner) => @ledger.mark_final(month, partner)
    :change(change) => @ledger.apply(change)
    :plan(line) => @ledger.adopt(line)
    :resplit => @has_resplit = true
  }
}

fn Journal.propose(edit self, entry: Entry) {
  match entry {
    :change(change) => @proposed.push(change)
    // The usual message would have them move this line above `resplit`, only for the ledger to
    // refuse it there. So it gets the ledger's refusal at once.
    :cancel(expense) if expense.is_gift => fail Refusal.cancels_gift
    else => reject("only income and agree lines can follow resplit")
  }
}

fn explain_stale_mark(stale: StaleMark, names: Names) -> Text {
  "{names.of(stale.partner)} must mark {stale.month} again, since it changed after their mark"
}

pub fn explain_no_income(missing: NoIncome, names: Names) -> Text {
  "{missing.month} is split by income, so enter what {names.of(missing.partner)} earned from "
    + "{missing.month.first_day()}, even if it was 0, above the agreement"
}
