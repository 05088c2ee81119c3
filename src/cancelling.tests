// Cancelling an expense, through the command.
import server/scenarios
import ./command { below_resplit, bens_rent, refused, run_lines, started, with_tool }
import ./printed { forecast_rows, row_of }

const no_match =
  "no expense above is left with this kind, date, payer, amount, category and note or name"

const no_gift_back = "a gift can't be cancelled"

test "each cancel line takes back one copy of an expense" with scenarios {
  (twice, cancel) = ("{bens_rent}; {bens_rent}", "cancel {bens_rent}")
  with_tool(() => {
    once = run_lines("{twice}; {cancel}").stdout
    expect row_of(once, "2025-01") == "2025-01 2,000.00 1,000.00 1,000.00 -"
    expect once.ends_with("\nAnn owes Ben 1,000.00.\n")

    neither = run_lines("{twice}; {cancel}; {cancel}").stdout
    expect not neither.contains("2025") and neither.ends_with("\nAnn and Ben are even.\n")
    expect run_lines("{twice}; {cancel}; {cancel}; {cancel}") == refused(6, no_match)
  })
}

test "an expense with the wrong payer is cancelled and entered again" with scenarios {
  lines = "agree 2025-01 60:40; spend 2025-01-05 Ann 100 food; "
    + "cancel spend 2025-01-05 ann 100.00 Food; spend 2025-01-05 Ben 100 food"
  with_tool(() => {
    printed = run_lines(lines).stdout
    expect row_of(printed, "2025-01") == "2025-01 100.00 60.00 40.00 -"
    expect printed.ends_with("\nAnn owes Ben 60.00.\n")
  })
}

test "a note says which expense is cancelled" with scenarios {
  food = "spend 2025-01-05 Ann 30 food"
  lines = "{food} market; {food} bakery; cancel {food}"
  with_tool(() => {
    printed = run_lines("{lines} Market", "--expenses").stdout
    expect printed.contains(" bakery ") and not printed.contains("arket")
    expect printed.ends_with("\nBen owes Ann 15.00.\n")
    expect run_lines(lines) == refused(4, no_match)
  })
}

test "a cancelled payment leaves its purchase, which goes with the last one" with scenarios {
  anns = "buy 2025-03-10 Ann 6000 transport blue car"
  lines = "{anns}; buy 2025-03-10 Ben 4000 transport blue car; "
    + "cancel buy 2025-03-10 Ben 4000 transport Blue Car"
  with_tool(() => {
    printed = run_lines(lines).stdout
    expect row_of(printed, "blue car") == "blue car 6,000.00 3,000.00 3,000.00 -"
    expect printed.ends_with("\nBen owes Ann 3,000.00.\n")
    expect run_lines("{lines}; cancel {anns}") == run_lines("")
    expect not run_lines("").stdout.contains("Stakes in lasting purchases")
  })
}

test "cancelling an expense in the wrong year moves the current month back" with scenarios {
  slip = "spend 2052-02-20 Ben 80 food"
  lines = "{started}; spend 2025-02-01 Ann 600 food; {slip}; cancel {slip}"
  with_tool(() => {
    printed = run_lines(lines).stdout
    expect not printed.contains("2052")
    expect printed.ends_with(
      "\nTo finish 2025-02, Ann hands Ben 100.00.\nThe plan ends with 2025-04.\n"
    )
    expect forecast_rows(run_lines(lines, "--limit 400").stdout)[1][0] == "2025-03"
  })
}

test "a cancelled expense needs no income, and leaves its category unused" with scenarios {
  trip = "spend 2025-01-09 Ann 500 travel"
  with_tool(() => {
    expect run_lines("{bens_rent}; agree 2025-01 by-income travel; {trip}; cancel {trip}").stdout
      .ends_with(
        "\nNote: an agreement covers travel, which no expense has.\n\nAnn owes Ben 1,000.00.\n"
      )
  })
}

test "a cancel line that can't be carried out is refused with its number" with scenarios {
  no_expense = "only an expense can be cancelled, so copy its line after cancel"
  (lines, expected) = each(
    ("cancel", refused(4, no_expense)),
    ("cancel spend 2025-01-01 Ben 2000.01 rent", refused(4, no_match)),
    ("cancel spend 2025-01-02 Ben 2000 rent", refused(4, no_match)),
    ("cancel spend 2025-01-01 Ann 2000 rent", refused(4, no_match)),
    ("cancel gift {bens_rent}", refused(4, no_gift_back)),
    ("cancel settle 2025-01-31 Ann 50", refused(4, no_expense)),
    ("resplit; cancel {bens_rent}", refused(5, below_resplit)),
    (
      "final 2025-01 Ann; final 2025-01 Ben; cancel {bens_rent}",
      refused(6, "both partners have marked 2025-01 final"),
    ),
  )
  with_tool(() => {
    expect run_lines("{bens_rent}; settle 2025-01-31 Ann 50; {lines}") == expected
  })
}

test "a cancel line takes back no expense below it, and none of another kind" with scenarios {
  sofa = "2025-03-10 Ben 900 furniture sofa"
  with_tool(() => {
    expect run_lines("cancel {bens_rent}; {bens_rent}") == refused(2, no_match)
    expect run_lines("buy {sofa}; cancel spend {sofa}") == refused(3, no_match)
    expect run_lines("gift buy {sofa}; cancel buy {sofa}") == refused(3, no_match)
  })
}

test "a gift can't be cancelled, so it can't be entered again as a purchase" with scenarios {
  (car, flowers) = ("buy 2025-03-10 Ann 6000 transport car", "gift spend 2025-02-14 Ann 60 flowers")
  lines = each(
    "gift {car}; cancel gift {car}; {car}",
    "{flowers}; cancel {flowers}",
    "{flowers}; cancel {flowers.replace("60", "61")}",
  )
  with_tool(() => {
    expect run_lines(lines) == refused(3, no_gift_back)
    expect run_lines("gift {car}; {car}; cancel {car}") == run_lines("gift {car}")
  })
}

test "cancelling a gift is refused as just that, before any other refusal" with scenarios {
  above = each("final 2025-01 Ann; final 2025-01 Ben", "{bens_rent}; resplit")
  with_tool(() => {
    expect run_lines("gift {bens_rent}; {above}; cancel gift {bens_rent}")
      == refused(5, no_gift_back)
  })
}

// Expenses that are easily mixed up. Those with the same `group` match one another.
table Slip    | line: Str                                     | group: Int {
  rent        | "spend 2025-01-01 Ben 2000 rent"              | 1
  same_rent   | "spend 2025-01-01 BEN 2000.00 Rent"           | 1
  anns_rent   | "spend 2025-01-01 Ann 2000 rent"              | 2
  market      | "spend 2025-02-05 Ann 30.01 food blue car"    | 3
  same_market | "spend 2025-02-05 Ann 30.01 food Blue Car"    | 3
  unnoted     | "spend 2025-02-05 Ann 30.01 food"             | 4
  car         | "buy 2025-02-05 Ann 30.01 food blue car"      | 5
  same_car    | "buy 2025-02-05 Ann 30.01 food BLUE car"      | 5
  given_car   | "gift buy 2025-02-05 Ann 30.01 food blue car" | 6
  far_off     | "spend 2052-02-20 Ben 80 travel"              | 7
}

table Other    | line: Str {
  settle       | "settle 2025-02-28 Ann 50"
  agree        | "agree 2025-01 3:1 food travel"
  needs_income | "agree 2052-01 by-income travel"
  plan         | "plan 2025-02 Ann 400"
  lone_mark    | "final 2025-02 Ben"
}

type Written = enter(Slip) | cancel(Slip) | other(Other)

test "all that's printed is as if each cancelled expense had never been entered" (
  written: List<Written>,
  is_resplit: Bool,
) with scenarios {
  ending = if is_resplit { "resplit; agree 2025-01 1:2" } else { "" }
  options = "--expenses --limit 400"
  with_tool(() => {
    var lines = "", kept = List<(Int?, Str)>()
    for next in written {
      match next {
        :enter(slip) => {
          lines.add("{slip.line}; ")
          kept.push((slip.group, slip.line))
        }
        :other(other) => {
          lines.add("{other.line}; ")
          kept.push((none, other.line))
        }
        :cancel(slip) => {
          is_gift = slip is :given_car
          if not is_gift and kept.find_last_where(((group, _)) => group == slip.group) is some(at) {
            lines.add("cancel {slip.line}; ")
            _ = kept.remove(at)
          } else {
            why = if is_gift { no_gift_back } else { no_match }
            expect run_lines("{lines}cancel {slip.line}") == refused(lines.count(";") + 2, why)
          }
        }
      }
    }

    never_entered = kept.map(((_, line)) => "{line}; ").join("")
    expect run_lines(lines + ending, options) == run_lines(never_entered + ending, options)
  })
}
