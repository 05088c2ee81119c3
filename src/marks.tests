// Marking a month final, through the command.
import server/scenarios
import ./command { refused, run_lines, with_tool }
import ./printed { row_of }

const ben_marks = "spend 2025-02-01 Ann 100 rent; final 2025-02 Ben"
const tea = "spend 2025-01-05 Ann 8 tea"

fn stale_mark(month: Str) -> Text {
  "Ben must mark {month} again, since it changed after their mark"
}

test "a partner isn't bound to figures that they never marked" with scenarios {
  changed = "{ben_marks}; agree 2025-01 0:1; spend 2025-02-01 Ann 9000 rent"
  with_tool(() => {
    expect run_lines("{changed}; final 2025-02 Ann") == refused(6, stale_mark("2025-02"))

    marked_again = run_lines("{changed}; final 2025-02 Ben; final 2025-02 Ann").stdout
    expect marked_again.contains(" final\n") and marked_again.ends_with("Ben owes Ann 9,100.00.\n")
  })
}

test "a mark doesn't cover a later entry, or other shares" with scenarios {
  change =
    each("settle 2025-02-20 Ben 10", "gift spend 2025-02-14 Ann 5 flowers", "agree 2025-01 1:3")
  with_tool(() => {
    expect run_lines("{ben_marks}; {change}; final 2025-02 Ann")
      == refused(5, stale_mark("2025-02"))
  })
}

test "a mark outlasts whatever leaves its month as it was" with scenarios {
  change = each(
    "spend 2025-03-01 Ann 70 rent",
    "income 2025-01-01 Ann 5000",
    "agree 2025-01 2:2",
    "agree 2025-01 1:3; agree 2025-01 evenly",
  )
  with_tool(() => {
    expect row_of(run_lines("{ben_marks}; {change}; final 2025-02 Ann").stdout, "2025-02")
      == "2025-02 100.00 50.00 50.00 final"
  })
}

test "a mark doesn't cover shares that couldn't be worked out then" with scenarios {
  lines = "income 2025-01-01 Ann 3000; agree 2025-01 by-income; {ben_marks}; "
    + "income 2025-01-01 Ben 1000; final 2025-02 Ann"
  with_tool(() => { expect run_lines(lines) == refused(7, stale_mark("2025-02")) })
}

test "a partner isn't bound to a correction that they never marked" with scenarios {
  corrected = "{ben_marks}; cancel spend 2025-02-01 Ann 100 rent; spend 2025-02-01 Ben 100 rent"
  with_tool(() => {
    expect run_lines("{corrected}; final 2025-02 Ann") == refused(6, stale_mark("2025-02"))
    expect run_lines("{corrected}; final 2025-02 Ben; final 2025-02 Ann").stdout
      .ends_with("\nAnn owes Ben 50.00.\n")
  })
}

test "a mark outlasts entering an expense again only if the order is the same" with scenarios {
  jam = "spend 2025-01-06 Ann 6 jam"
  marked = "{tea}; {jam}; final 2025-01 Ben"
  with_tool(() => {
    expect run_lines("{marked}; cancel {tea}; {tea}; final 2025-01 Ann")
      == refused(7, stale_mark("2025-01"))

    printed = run_lines("{marked}; cancel {jam}; {jam}; final 2025-01 Ann").stdout
    expect row_of(printed, "2025-01") == "2025-01 14.00 7.00 7.00 final"
    expect printed.ends_with("\nBen owes Ann 7.00.\n")
  })
}

test "a marked month is still listed once its last expense is cancelled" with scenarios {
  with_tool(() => {
    printed = run_lines("{tea}; final 2025-01 Ben; cancel {tea}").stdout
    expect row_of(printed, "2025-01") == "2025-01 0.00 0.00 0.00 -"
    expect printed.ends_with("\nAnn and Ben are even.\n")
  })
}
