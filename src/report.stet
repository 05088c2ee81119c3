// Puts the library's answers into words and tables.
import printf
import unicode { Align }
import ./entries { Names, words_of }
import ./resplit/adopted { Ending, Finish, PlanLine, Progress, Row }
import ./resplit/catch_up { Step }
import ./resplit/expenses { Expense }
import ./resplit/preview { Preview }
import ./resplit/shares { Money, Partner }
import ./resplit/spelling { without_invisible }
import ./resplit/stakes
import ./resplit/statement { Debt, Statement }

fn money(amount: Money) -> Text { amount.text().with_commas() }

fn change(amount: Money) -> Text {
  if amount > 0 { "+{money(amount)}" } else if amount < 0 { money(amount) } else { "-" }
}

// Names come from the journal, so they mustn't be able to control the terminal.
fn sentence(text: Str) -> Text { "{printf.replace_control_chars(text)}\n" }

// The first `text_columns` are aligned left, and the figures after them right.
fn titled_table(title: Str, rows: [List<Text>], text_columns: Int = 1) -> Text {
  alignments =
    List.filled_by(rows[0].size, at => if at < text_columns { Align.left } else { Align.right })
  sentence(title) + unicode.format_table(rows, alignments)
}

pub fn summary(preview: Preview, names: Names) -> Text {
  var sections: List<Text> = [months(preview, names)]
  if assets(preview, names) is some(section) { sections.push(section) }
  sections.push(balance(preview, names))
  for mention in preview.unused_categories {
    sections.push(sentence("Note: an agreement covers {mention.spelling}, which no expense has."))
  }

  sections.push(verdict(preview.after, names))
  sections.join("\n")
}

fn months(preview: Preview, names: Names) -> Text {
  var rows: List<List<Text>> = [
    ["Month", "Spent", names.first, names.second, "Change for {names.first}"],
  ]
  for shift in preview.shifts(:first) {
    month = shift.month
    rows.push([
      "{month.month}",
      money(month.lines.sum(line => line.expense.amount)),
      money(month.lines.sum(line => line.shares.first)),
      money(month.lines.sum(line => line.shares.second)),
      if month.is_final { "final" } else { change(shift.more) },
    ])
  }

  titled_table("Shares of each month", rows)
}

fn assets(preview: Preview, names: Names) -> Text? {
  before = stakes.assets(preview.before)
  if before.is_empty() { return none }

  var rows: List<List<Text>> = [
    ["Purchase", "Cost", names.first, names.second, "Change for {names.first}"],
  ]
  for at, asset in stakes.assets(preview.after) {
    held = asset.stakes
    gained = held.first - before[at].stakes.first
    rows.push([
      asset.name,
      money(asset.cost),
      money(held.first),
      money(held.second),
      change(gained),
    ])
  }

  titled_table("Stakes in lasting purchases", rows)
}

fn balance(preview: Preview, names: Names) -> Text {
  debtor = preview.after.debt()?.debtor else Partner.first
  (before, after) = (preview.before.owed_by(debtor), preview.after.owed_by(debtor))
  titled_table("What {names.of(debtor)} owes {names.of(debtor.other())}", [
    ["For", "Before", "After", "Change"],
    compared("Money consumed", before.consumed, after.consumed),
    compared("Stakes", before.stakes, after.stakes),
    compared("Settle-ups", before.settled, after.settled),
    compared("Balance", before.total(), after.total()),
  ])
}

fn compared(label: Str, before: Money, after: Money) -> List<Text> {
  [label, money(before), money(after), change(after - before)]
}

fn verdict(statement: Statement, names: Names) -> Text {
  debt = statement.debt() else return sentence("{names.first} and {names.second} are even.")
  sentence("{names.of(debt.debtor)} owes {names.of(debt.debtor.other())} {money(debt.amount)}.")
}

pub fn each_expense(statement: Statement, names: Names) -> Text {
  var rows: List<List<Text>> = [
    ["Date", "Payer", "Kind", "Category", "Note", "Amount", names.first, names.second],
  ]
  for month in statement.months {
    for line in month.lines.sorted_by(each => each.expense.date) {
      expense = line.expense
      rows.push([
        "{expense.date}",
        names.of(expense.payer),
        kind(expense),
        expense.category.name,
        expense.note,
        money(expense.amount),
        money(line.shares.first),
        money(line.shares.second),
      ])
    }
  }

  titled_table("Shares of each expense", rows, text_columns: 5)
}

fn kind(expense: Expense) -> Text {
  if expense.is_gift { "gift" } else if expense.asset is none { "consumed" } else { "lasting" }
}

pub fn forecast(steps: [Step], debtor: Partner, names: Names) -> Text {
  var rows: List<List<Text>> = [
    ["Month", "Expected", names.first, names.second, "Extra", "Still owed"],
  ]
  for step in steps {
    rows.push([
      "{step.month}",
      money(step.temporary.total()),
      money(step.temporary.first),
      money(step.temporary.second),
      money(step.extra),
      money(step.still_owed),
    ])
  }

  name = names.of(debtor)
  title = "Catch-up plan: {name} pays extra for {steps.size.with_noun("month", "months")}"
  instruction = "Each month, {name} pays the Extra on top of their share of what's really spent. "
    + "The split shown is a forecast."
  "{titled_table(title, rows)}\n{sentence(instruction)}"
}

pub fn adopted_plan(progress: Progress, names: Names) -> Text {
  var text = ""
  if not progress.rows.is_empty() { text.add("{adopted_months(progress.rows, names)}\n") }
  if progress.finish is some(finish) { text.add(how_to_finish(finish, names)) }
  text.add(how_it_ends(progress.ending))
  if progress.remainder is some(debt) { text.add(what_would_remain(debt, names)) }
  if progress.payoff is some(line) {
    text.add(sentence("To end the plan now instead, add the line: {plan_line(line, names)}"))
  }

  text
}

fn adopted_months(planned: [Row], names: Names) -> Text {
  var rows: List<List<Text>> = [["Month", "Payer", "Owed", "Extra", "Repaid"]]
  for row in planned {
    repaid = row.repaid.map(money) else "-"
    rows.push(["{row.month}", names.of(row.payer), money(row.owed), money(row.extra), repaid])
  }

  titled_table("Adopted plan", rows, text_columns: 2)
}

fn how_to_finish(finish: Finish, names: Names) -> Text {
  sentence(match finish {
    :on_plan(month) => "{month} is on plan."
    :settle(due) => "To finish {due.date.year_month()}, {names.of(due.payer)} hands "
      + "{names.of(due.payer.other())} {money(due.amount)}."
  })
}

fn how_it_ends(ending: Ending) -> Text {
  sentence(match ending {
    :unpaid(left) => "The plan leaves {money(left)} unpaid."
    :ends_with(month) => "The plan ends with {month}."
    :nothing_to_repay => "The plan has nothing to repay."
  })
}

fn what_would_remain(debt: Debt, names: Names) -> Text {
  (debtor, other) = (names.of(debt.debtor), names.of(debt.debtor.other()))
  sentence("{debtor} would still owe {other} {money(debt.amount)}, which the plan doesn't cover.")
}

// Writes `line` so that it can be copied from the report into the journal. `sentence` would show
// some invisible characters as U+FFFD, which makes another name.
fn plan_line(line: PlanLine, names: Names) -> Text {
  var payer = without_invisible(names.of(line.payer))
  if words_of("plan {payer}").size == 1 { payer.add("\u{200b}") }  // It was empty, or a lone #.
  "plan {line.from} {payer} {line.limit}"
}
