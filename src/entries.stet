// Reads one line of a journal. README.md describes the format.
import time { Date, YearMonth }
import unicode
import ./resplit/adopted { PlanLine }
import ./resplit/expenses { Category, Expense }
import ./resplit/incomes { Income }
import ./resplit/shares { Amount, Money, Partner, Ratio }
import ./resplit/spelling { name_key }
import ./resplit/statement { SettleUp }
import ./resplit/terms { Agreement, Change, Mention, Rule, Scope }

pub data Names { first: Text, second: Text }

pub fn Names.of(self, partner: Partner) -> Str {
  if partner is :first { @first } else { @second }
}

pub type Entry =
  | expense(Expense)
  | cancel(Expense)
  | settle_up(SettleUp)
  | mark_final(YearMonth, Partner)
  | change(Change)
  | plan(PlanLine)
  | resplit

// What's wrong with a line, in words for the person who wrote it.
pub data Mistake { message: Text }

pub fn reject(message: Str) -> never { fail Mistake { message } }

// A comment is a line that begins with #, or what follows a lone #. So "flat #2" is a name.
pub fn words_of(line: Str) -> List<Str> {
  if line.trim_start().starts_with("#") { return [] }
  var words = line.words().list()
  if words.find("#") is some(at) { words.truncate(at) }
  words
}

pub fn read_names(words: [Str]) -> Names {
  ["partners", first, second] = words else reject("a journal begins with: partners NAME NAME")
  if name_key(first) == name_key(second) { reject("the two names must differ") }
  Names { first, second }
}

pub fn read_entry(words: [Str], names: Names) -> Entry {
  match words {
    ["spend" | "buy" | "gift", ..] => :expense(read_gift_or_expense(words, names))
    ["cancel", "spend" | "buy" | "gift", ..] => :cancel(read_gift_or_expense(words[1..], names))
    ["cancel", ..] => reject("only an expense can be cancelled, so copy its line after cancel")
    ["settle", date, who, amount] => :settle_up(SettleUp {
      date: read_date(date),
      payer: read_partner(who, names),
      amount: read_amount(amount),
    })
    ["settle", ..] => reject("expected: settle DATE PAYER AMOUNT")
    ["income", date, who, amount] => :change(:income(Income {
      from: read_date(date),
      partner: read_partner(who, names),
      monthly: read_amount(amount),
    }))
    ["income", ..] => reject("expected: income DATE NAME MONTHLY-AMOUNT")
    ["agree", months, rule, ..] => :change(:agreement(read_agreement(months, rule, words[3..])))
    ["agree", ..] => reject("expected: agree MONTH[..MONTH] RULE [CATEGORY...]")
    ["final", month, who] => :mark_final(read_month(month), read_partner(who, names))
    ["final", ..] => reject("expected: final MONTH NAME")
    ["plan", month, who, limit] => :plan(PlanLine {
      from: read_month(month),
      payer: read_partner(who, names),
      limit: read_amount(limit),
    })
    ["plan", ..] => reject("expected: plan MONTH PAYER MONTHLY-LIMIT")
    ["resplit"] => :resplit
    ["resplit", ..] => reject("expected nothing after resplit")
    else =>
      reject("expected spend, buy, gift, cancel, settle, income, agree, final, plan or resplit")
  }
}

fn read_gift_or_expense(words: [Str], names: Names) -> Expense {
  match words {
    ["gift", "spend" | "buy", ..] => Expense { ..read_expense(words[1..], names), is_gift: true }
    ["gift", ..] => reject("expected spend or buy after gift")
    else => read_expense(words, names)
  }
}

fn read_expense(words: [Str], names: Names) -> Expense {
  [verb, date, who, amount, category, ..] =
    words else reject("expected a date, a payer, an amount and a category")
  rest = words[5..].join(" ")
  Expense {
    date: read_date(date),
    payer: read_partner(who, names),
    amount: read_amount(amount),
    category: read_category(category),
    asset: if verb == "buy" { read_asset(rest) } else { none },
    note: rest,
  }
}

// "flat #2" is a name. But "flat #B" may be a name or a remark, and either guess could mix up
// stakes.
fn read_asset(name: Str) -> Text {
  if name.is_empty() { reject("name what was bought, after its category") }
  after_marks = name.split('#').list()[1..]
  if not after_marks.all(text => text.get(0) is some('0'..='9')) {
    reject("to begin a remark, put a space on each side of the #")
  }

  name
}

fn read_agreement(months: Str, rule: Str, categories: [Str]) -> Agreement {
  (first, last) = months.cut_text("..")
  from = read_month(first)
  through = last.map(read_month)
  if (through else from) < from { reject("the agreement ends before it begins") }
  scope: Scope = if categories.is_empty() {
    :everything
  } else {
    :only(categories.map(read_mention))
  }

  Agreement { rule: read_rule(rule), from, through, scope }
}

fn read_mention(word: Str) -> Mention {
  _ = read_category(word)  // An agreement can't name what no expense could have.
  Mention(word)
}

fn read_rule(word: Str) -> Rule {
  match word {
    "evenly" => :evenly
    "by-income" => :by_income
    else =>
      :fixed(ratio_of(word) else reject("{word} isn't evenly, by-income or a ratio like 60:40"))
  }
}

fn ratio_of(word: Str) -> Ratio? {
  (left, some(right)) = word.cut(':') else return none
  (first, second) = (try left.to_int(), try right.to_int())
  if min(first, second) >= 0 and max(first, second) > 0 { Ratio { first, second } } else { none }
}

// These would otherwise be misread in silence: "1 800 rent", "rent, food" and "rent #remark".
fn read_category(word: Str) -> Category {
  category = Category(word)
  if category.name.contains(" ") {
    reject("{word} has an unusual space, so type a plain space in its place")
  }

  if is_part_of_amount(category.name) or word.contains(",") or word.contains("#") {
    reject("{word} can't be a category, which isn't part of an amount and has no comma or #")
  }

  category
}

// Whether `word` is a number, a currency sign, or both.
fn is_part_of_amount(word: Str) -> Bool {
  number = unicode.split_where(word, char => unicode.category(char) is :currency_symbol).join("")
  Money.read(number) is not none or number.bytes.all(byte => byte.is_digit() or byte == '.')
}

fn read_partner(word: Str, names: Names) -> Partner {
  key = name_key(word)
  Partner.all.first_where(partner => name_key(names.of(partner)) == key)
    else reject("{word} is neither {names.first} nor {names.second}")
}

pub fn read_amount(word: Str) -> Amount {
  // Money.read would take 12e05 for 1,200,000.
  plain = if word.bytes.any(byte => byte.is_letter()) { none } else { Money.read(word) }
  money = plain else reject("{word} isn't an amount like 1200 or 12.50")

  // Whoever writes 1.200 more likely means 1200 than 1.20.
  if (word.cut('.').1 else "").size > 2 { reject("{word} has more than two decimal places") }
  Amount.of(money) else reject("an amount can't be negative")
}

fn read_date(word: Str) -> Date {
  Date.read(word) else reject("{word} isn't a date like 2025-01-31")
}

fn read_month(word: Str) -> YearMonth {
  YearMonth.read(word) else reject("{word} isn't a month like 2025-01")
}
