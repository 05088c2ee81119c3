// Compares the printed adopted plan with a slow model of its rules, which counts in whole units and
// calls none of the library's code. It's all in the year 9999, so that the calendar's end is near.
import ./entries { Mistake }
import ./journal
import ./printed { bare_words, cents_in, doing_as_told, plan_section, verdict_of }
import ./report
import ./resplit/adopted

type Who = ann | ben

// Amounts are small, so that a debt often equals a limit or is cleared exactly.
type Units = Int where 0 <= it <= 6
type MonthNumber = Int where 1 <= it <= 8

type Event =
  | spend(MonthNumber, Who, quarter: Units)
  | settle(MonthNumber, Who, Units)
  | both_mark(MonthNumber)
  | plan(MonthNumber, Who, Units)

fn Event.month(self) -> Int {
  match self {
    :spend(month, _, _) | :settle(month, _, _) | :both_mark(month) | :plan(month, _, _) => month
  }
}

fn Who.other(self) -> Who {
  if self is :ann { :ben } else { :ann }
}

// The model's eight months are May to December.
fn written(month: Int) -> Text { "9999-{(month + 4).zero_pad(2)}" }

fn figure(units: Int) -> Text { "{units.with_commas()}.00" }

fn Event.text(self) -> Text {
  month = written(@month())
  match self {
    :spend(_, who, quarter) => "spend {month}-01 {who} {4 * quarter} rent\n"
    :settle(_, who, units) => "settle {month}-01 {who} {units}\n"
    :both_mark(_) => "final {month} ann\nfinal {month} ben\n"
    :plan(_, who, limit) => "plan {month} {who} {limit}\n"
  }
}

// A debt in the first month, and a plan for it from the second.
data Opening { debtor: Who, quarter: Units, limit: Units }

fn Opening.events(self) -> List<Event> {
  [:spend(1, @debtor.other(), @quarter), :plan(2, @debtor, @limit)]
}

// A resplit gives Ann three quarters of each open month.
fn really_repaid(events: [Event], is_resplit: Bool, month: Int, payer: Who) -> Int {
  anns_quarters = if is_resplit and not events.has(:both_mark(month)) { 3 } else { 2 }
  events.filter(event => event.month() == month).sum(event => {
    (who, for_other) = match event {
      :spend(_, :ann, quarter) => (Who.ann, quarter * (4 - anns_quarters))
      :spend(_, :ben, quarter) => (Who.ben, quarter * anns_quarters)
      :settle(_, settler, units) => (settler, Int(units))
      else => return 0
    }

    if who == payer { for_other } else { -for_other }
  })
}

fn model_section(events: [Event], is_resplit: Bool) -> List<Text> {
  // Each line writes itself over the earlier ones, from its month on.
  var covering = Map<Int, (Int, Who, Int)>()
  for at, event in events {
    :plan(from, payer, limit) = event else continue
    for month in Int(from)..=8 { covering[month] = (at, payer, limit) }
  }

  (last_line, last_payer, _) = covering.get(8) else return []
  current =
    events.filter(event => event is not :plan(_, _, _)).map(each => each.month()).max() else 0

  // What each month counts as having repaid, and for whom.
  var counted = List<(Who, Int)>(), over = Set<Int>()
  var rows = List<Text>(), sentences = List<Text>(), last_row = 0, offer: Text? = none
  for month in 1..=8 {
    counted.push((:ann, really_repaid(events, is_resplit, month, :ann)))
    (line, payer, limit) = covering.get(month) else continue
    owed = owed_after(counted[..month - 1], payer)
    if owed <= 0 { over.add(line) }
    if over.has(line) { continue }

    (extra, repaid) = (min(owed, limit), really_repaid(events, is_resplit, month, payer))
    is_open_now = month == current and not events.has(:both_mark(month))
    if is_open_now or month > current { counted[month - 1] = (payer, extra) }
    if is_open_now { sentences.push(told(month, payer, extra - repaid)) }
    if is_open_now and repaid >= owed and extra < owed {
      offer = "plan {written(month)} {payer} {owed}.00"
    }

    if month > current and limit == 0 { continue }

    shown = if month > current { "-" } else { figure(repaid) }
    rows.push("{written(month)} {payer} {figure(owed)} {figure(extra)} {shown}")
    last_row = month
  }

  left = owed_after(counted, last_payer)
  is_unpaid = left > 0 and not over.has(last_line)
  sentences.push(
    if is_unpaid {
      "The plan leaves {figure(left)} unpaid."
    } else if last_row > 0 {
      "The plan ends with {written(last_row)}."
    } else {
      "The plan has nothing to repay."
    }
  )

  if left != 0 and not is_unpaid {
    debtor = if left > 0 { last_payer } else { last_payer.other() }
    sentences.push(
      "{debtor} would still owe {debtor.other()} {figure(left.abs())}, which the plan doesn't cover."
    )
  }

  if offer is some(line) {
    sentences.push("To end the plan now instead, add the line: {line}")
  }

  if rows.is_empty() { return sentences }
  heading: List<Text> = ["Adopted plan", "Month Payer Owed Extra Repaid"]
  heading + rows + [""] + sentences
}

fn owed_after(counted: [(Who, Int)], payer: Who) -> Int {
  counted.sum(((who, repaid)) => if who == payer { -repaid } else { repaid })
}

fn told(month: Int, payer: Who, due: Int) -> Text {
  if due == 0 { return "{written(month)} is on plan." }
  giver = if due > 0 { payer } else { payer.other() }
  "To finish {written(month)}, {giver} hands {giver.other()} {figure(due.abs())}."
}

// The summary and the plan, without the cost of running the command on a simulated machine.
fn report_on(text: Str, is_resplit: Bool) -> Text {
  proposed = if is_resplit { "resplit\nagree 9999-01 3:1" } else { "" }
  book = journal.parse("{text}{proposed}")
  preview = book.preview()
  summary = report.summary(preview, book.names)
  progress = adopted.progress(book.ledger.plan_lines, preview.after) else return summary
  "{summary}\n{report.adopted_plan(progress, book.names)}"
}

// The earliest final month that refuses `event`.
fn refusing_month(past: [Event], event: Event) -> Int? {
  finals = past.filter(done => done is :both_mark(_)).map(done => done.month())
  match event {
    :plan(from, _, _) => finals.filter(month => month >= from).min()
    :spend(when, _, _) | :settle(when, _, _) => finals.first_where(month => month == when)
    :both_mark(_) => none
  }
}

test "the printed plan agrees with the model after every event" (
  opening: Opening,
  generated: List<Event>,
  is_resplit: Bool,
) {
  var past = List<Event>(), text = "partners ann ben\n"
  for event in opening.events() + generated {
    if refusing_month(past, event) is some(month) {
      message = "line {text.count("\n") + 1}: both partners have marked {written(month)} final"
      _ = journal.parse(text + event.text()) catch Mistake(mistake) {
        expect mistake.message == message
        continue
      }

      panic("the line wasn't refused")
    }

    past.push(event)
    text.add(event.text())
    expect plan_section(report_on(text, is_resplit)) == model_section(past, is_resplit)
  }
}

// A journal with the opening, and each later event that isn't refused.
fn journal_of(opening: Opening, generated: [Event]) -> Text {
  var past = opening.events()
  for event in generated {
    if refusing_month(past, event) is none { past.push(event) }
  }

  "partners ann ben\n{past.map(event => event.text()).join("")}"
}

test "doing as a plan says ends even, or owing just what it said would remain" (
  opening: Opening,
  generated: List<Event>,
  is_resplit: Bool,
) {
  for end in 0..=generated.size {
    text = journal_of(opening, generated[..end])
    section = plan_section(report_on(text, is_resplit))
    var promised = "ann and ben are even."
    for line in section {
      match bare_words(line) {
        [debtor, "would", "still", "owe", other, amount, ..] =>
          promised = "{debtor} owes {other} {amount}."
        ["The", "plan", "leaves", amount, "unpaid"] => {
          last_line = journal.parse(text).ledger.plan_lines.last() else panic("there's a plan")
          debtor: Who = if last_line.payer is :first { :ann } else { :ben }
          promised = "{debtor} owes {debtor.other()} {amount}."
        }
        else => {}
      }
    }

    expect verdict_of(report_on(text + doing_as_told(section), is_resplit)).replace(",", "")
      == promised
  }
}

test "once a month has repaid all that was owed, the plan shows a way to end even in it" (
  opening: Opening,
  generated: List<Event>,
  is_resplit: Bool,
) {
  for end in 0..=generated.size {
    var text = journal_of(opening, generated[..end])
    section = plan_section(report_on(text, is_resplit))

    // Only a month that's current and open can still be finished.
    if not section.any(line => line.starts_with("To finish") or line.ends_with("on plan.")) {
      continue
    }

    rows = section.filter(line => line.starts_with("9999") and not line.ends_with("."))
    current = rows.last_where(row => not row.ends_with("-")) else panic("it has a row")
    [month, _, owed, _, repaid] = bare_words(current) else panic("that isn't a row")
    if cents_in(repaid) < cents_in(owed) { continue }

    for line in section {
      if line.cut_text("add the line: ").1 is some(offered) { text.add("{offered}\n") }
    }

    then = plan_section(report_on(text, is_resplit))
    expect then.last() == "The plan ends with {month}."
    expect verdict_of(report_on(text + doing_as_told(then), is_resplit)) == "ann and ben are even."
  }
}
