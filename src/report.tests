// Follows generated histories from a journal's text to the printed figures.
import ./journal
import ./printed { figures }
import ./resplit/model { Event, aimed, cancels_gift, cancels_nothing, is_stale_mark, model_outcome }

fn summary_of(text: Str) -> Text {
  book = journal.parse("partners Ann Ben\n{text}")
  summary(book.preview(), book.names)
}

fn written(cents: Int) -> Text { "{cents / 100}.{(cents % 100).zero_pad(2)}" }

fn name(partner: Partner) -> Str {
  if partner is :first { "Ann" } else { "Ben" }
}

fn line_for(event: Event) -> Text {
  match event {
    :spend(cost) => {
      gift = if cost.is_gift { "gift " } else { "" }
      rest = "2025-0{cost.month}-01 {name(cost.payer)} {written(cost.cents)} {cost.topic.name}"
      if cost.is_car { "{gift}buy {rest} car" } else { "{gift}spend {rest}" }
    }
    :cancel(cost) => "cancel {line_for(:spend(cost))}"
    :settle(month, payer, cents) => "settle 2025-0{month}-01 {name(payer)} {written(cents)}"
    :earn(month, day, earner, cents) =>
      "income 2025-0{month}-{day.zero_pad(2)} {name(earner)} {written(cents)}"
    :agree(deal, from, length, only) => {
      through = if length is some(count) { "..2025-0{from + count - 1}" } else { "" }
      rule = match deal {
        :halves => "evenly"
        :incomes => "by-income"
        :one_to_two => "1:2"
      }

      "agree 2025-0{from}{through} {rule} {only?.name else ""}"
    }
    :mark(month, partner) => "final 2025-0{month} {name(partner)}"
  }
}

fn is_too_late(past: [Event], event: Event) -> Bool {
  month = match event {
    :spend(cost) | :cancel(cost) => cost.month
    :settle(when, _, _) => when
    else => return false
  }

  past.has(:mark(month, :first)) and past.has(:mark(month, :second))
}

test "the printed balance and stakes agree with the model" (
  history: List<Event>,
  later: List<Event>,
) {
  var past: List<Event> = [:earn(1, 1, :first, 300), :earn(1, 1, :second, 100)]
  for drawn in history {
    event = aimed(past, drawn)
    is_bad_cancel = cancels_gift(event) or cancels_nothing(past, event)
    if is_too_late(past, event) or is_stale_mark(past, event) or is_bad_cancel {
      expect summary_of((past + [event]).map(line_for).join("\n")) fails entries.Mistake { .. }
    } else {
      past.push(event)
    }
  }

  proposed = later.filter(event => event is :earn(_, _, _, _) | :agree(_, _, _, _))
  report = summary_of((past.map(line_for) + ["resplit"] + proposed.map(line_for)).join("\n"))
  (before, after) = (model_outcome(past), model_outcome(past + proposed))

  (debtor, creditor, sign) = if after.first_owes < 0 {
    ("Ben", "Ann", -1)
  } else {
    ("Ann", "Ben", 1)
  }

  (owed, owes) = (sign * before.first_owes, sign * after.first_owes)
  expect report.contains("What {debtor} owes {creditor}\n")
  expect figures(report, "Balance") == [owed, owes, owes - owed]

  last_line = if owes == 0 {
    "Ann and Ben are even"
  } else {
    "{debtor} owes {creditor} {written(owes)}"
  }

  expect report.replace(",", "").ends_with("\n{last_line}.\n")

  payments = past.count(event => event is :spend(cost) and cost.is_car)
  if payments > past.count(event => event is :cancel(cost) and cost.is_car) {
    (total, stake) = (after.car_cost, after.first_stake)
    expect figures(report, "car") == [total, stake, total - stake, stake - before.first_stake]
  } else {
    expect figures(report, "car").is_empty()
  }
}

test "each asset is compared with its own earlier stakes" {
  report = summary_of("""
    buy 2025-02-01 Ann 100 transport car
    buy 2025-01-01 Ben 10 home sofa
    gift buy 2025-03-01 Ben 20 transport CAR
    resplit
    agree 2025-01 9:1 home
    agree 2025-01 0:1 transport
    """)
  expect figures(report, "sofa") == [1000, 900, 100, 400]
  expect figures(report, "car") == [12_000, 2000, 10_000, -5000]
}

type Payment = consumed | lasting | gift | settled

test "nothing overflows when the entries add up to the most that's allowed" (
  payments: List<(Payment, Partner, Bool)>,
  last: (Payment, Partner, Bool),
  is_flipped: Bool,
) {
  var text = "", left = Int.max_value()
  for at, (payment, payer, is_january) in payments + [last] {
    cents = if at == payments.size { left } else { left / 2 }
    left -= cents
    paid = "2025-0{if is_january { 1 } else { 2 }}-01 {name(payer)} {written(cents)}"
    text.add(match payment {
      :consumed => "spend {paid} rent\n"
      :lasting => "buy {paid} transport car\n"
      :gift => "gift buy {paid} transport car\n"
      :settled => "settle {paid}\n"
    })
  }

  (was, now) = if is_flipped { ("0:1", "1:0") } else { ("1:0", "0:1") }
  report = summary_of("{text}agree 2025-01 {was}\nresplit\nagree 2025-01 {now}")
  parts = ["Money consumed", "Stakes", "Settle-ups"].map(label => figures(report, label))
  expect figures(report, "Balance") == [0, 1, 2].map(column => parts.sum(row => row[column]))

  // With no real limit, the settle-up for February is the whole balance.
  plan_line = "plan 2025-02 {name(last.1)} {written(Int.max_value())}"
  book = journal.parse("partners Ann Ben\n{text}agree 2025-01 {now}\n{plan_line}")
  stated = book.ledger.statement()
  if adopted.progress(book.ledger.plan_lines, stated)?.finish is some(:settle(due)) {
    expect stated.debt()?.debtor == due.payer and stated.debt()?.amount == due.amount
  }
}

test "a journal can't send control characters to the terminal" {
  report = summary_of("buy 2025-01-01 Ann 1 home \u{1b}[2J\nresplit\nagree 2025-01 1:2 \u{1b}[2J")
  expect not report.contains("\u{1b}")
}

fn adopted_plan_of(text: Str) -> Text {
  book = journal.parse(text)
  progress = adopted.progress(book.ledger.plan_lines, book.ledger.statement()) else panic("no plan")
  adopted_plan(progress, book.names)
}

test "the names in an adopted plan can't send control characters to the terminal" {
  (ann, ben) = ("Ann\u{1b}[2J", "Ben\u{1b}[2J")
  printed = adopted_plan_of(
    "partners {ann} {ben}\nsettle 2025-01-01 {ben} 9\nsettle 2025-02-01 {ben} 1\n"
      + "plan 2025-02 {ann} 5"
  )
  expect printed.contains("To finish") and not printed.contains("\u{1b}")
}

// Every space, invisible character and control character of Unicode's first plane, but for its line
// breaks.
const unseen: List<Char> = List
  .filled_by(0x10000, code => u32(code))
  .filter_map(code => Char.of(code))
  .filter(char => {
    unicode.category(char) is :space_separator
      or unicode.is_default_ignorable(char)
      or Int(char) is 0..=9 | 0xe..=0x1f | 0x7f..=0x84 | 0x86..=0x9f
  })

test "a journal that looks the same has the same report, or is refused" {
  char = each(unseen)

  // A purchase is printed as it was first spelled, so that line isn't varied.
  first_line = "buy 2025-01-01 Ann 100 transport blue car\n"
  plain = """
    buy 2025-01-02 Ann 300 transport blue car
    spend 2025-01-03 Ben 70 rent for January
    resplit
    agree 2025-01 9:1 rent transport
    """
  expected = summary_of(first_line + plain)
  for at in 0..plain.size {
    if char.is_space() and plain[at] != ' ' { continue }
    rest = if char.is_space() { plain[at + 1..] } else { plain[at..] }
    varied = "{plain[..at]}{char}{rest}"
    report = summary_of(first_line + varied) catch entries.Mistake(_) { continue }
    expect report == expected
  }
}

test "the line that's offered can be added, whatever is unseen in its payer's name" {
  char = each(unseen)
  ann = "{each("Ann", "#", "")}{char}"
  text = "partners {ann} Ben\nsettle 2025-01-01 Ben 1000\nplan 2025-02 {ann} 400\n"
    + "settle 2025-02-10 {ann} 1000\n"
  if char is ' ' | '\t' and not ann.starts_with("Ann") {
    expect journal.parse(text) fails entries.Mistake { .. }
    return
  }

  offered = adopted_plan_of(text).cut_text("add the line: ").1 else panic("no line is offered")
  expect adopted_plan_of(text + offered)
    .ends_with("\n2025-02 is on plan.\nThe plan ends with 2025-02.\n")
}

table Word     | spelling: Str | category: Int {
  rent         | "rent"        | 1
  capital_rent | "Rent"        | 1
  cafe         | "café"        | 2
  shouted_cafe | "CAFÉ"        | 2
  fuel         | "Fuel"        | 3
}

type Naming = agree(List<Word>) | spend(Word) | give(Word) | buy(Word)

fn agreement_on(words: [Word]) -> Text {
  "agree 2030-01 3:1 {words.map(word => word.spelling).join(" ")}\n"
}

test "each category that's named and never spent on gets one note, as it was first spelled" (
  above: List<Naming>,
  agreed_below: List<Word>,
) {
  var text = "", named = List<Word>(), skipped = Set<Int>()
  for naming in above {
    text.add(match naming {
      :agree(words) => agreement_on(words)
      :spend(word) => "spend 2025-01-01 Ann 1 {word.spelling}\n"
      :give(word) => "gift spend 2025-02-01 Ben 1 {word.spelling}\n"
      :buy(word) => "buy 2025-03-01 Ann 1 {word.spelling} thing\n"
    })

    match naming {
      :agree(words) => named.extend(words)
      :spend(word) | :give(word) | :buy(word) => _ = skipped.add(word.category)
    }
  }

  var expected = List<Text>()
  for word in named + agreed_below {
    if skipped.add(word.category) {
      expected.push("Note: an agreement covers {word.spelling}, which no expense has.")
    }
  }

  text.add("final 2025-01 Ann\nfinal 2025-01 Ben\nresplit\n{agreement_on(agreed_below)}")
  printed = summary_of(text)
  expect printed.lines().filter(line => line.starts_with("Note")).join("\n") == expected.join("\n")
}
