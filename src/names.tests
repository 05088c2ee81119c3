// Which words count as the same name or category, through the command.
import server/scenarios
import ./command { bens_rent, run_lines, with_tool }
import ./printed { row_of }

test "a misspelled category is pointed out once, on either side of resplit" with scenarios {
  lines = "agree 2025-01 3:1 rnet food; {bens_rent}; spend 2025-01-02 Ann 100 Food"
  with_tool(() => {
    expect run_lines(lines).stdout
      .contains("Note: an agreement covers rnet, which no expense has.\n")

    ran = run_lines("{lines}; resplit; agree 2025-01 1:3 RNET fule")
    expect ran.exit_code == 0 and ran.stdout.ends_with("\nAnn owes Ben 975.00.\n")
    expect ran.stdout.lines().filter(line => line.starts_with("Note")) == [
      "Note: an agreement covers rnet, which no expense has.",
      "Note: an agreement covers fule, which no expense has.",
    ]
  })
}

test "punctuation makes another category" with scenarios {
  with_tool(() => {
    expect run_lines("agree 2025-01 9:1 rent; {bens_rent}.").stdout.ends_with(
      "\nNote: an agreement covers rent, which no expense has.\n\nAnn owes Ben 1,000.00.\n"
    )
  })
}

test "the word after an amount is the category, even if it looks like more of it" with scenarios {
  with_tool(() => {
    printed = run_lines("spend 2025-01-01 Ben 1 800kr rent", "--expenses").stdout
    expect row_of(printed, "2025-01-01") == "2025-01-01 Ben consumed 800kr rent 1.00 0.50 0.50"
    expect printed.ends_with("\nAnn owes Ben 0.50.\n")
  })
}

test "a control character doesn't take rent out of its agreement" with scenarios {
  control = each("\u{7f}", "\u{0}", "\u{8}", "\u{1a}", "\u{9f}")
  lines = "agree 2025-01 9:1 rent; {bens_rent}; spend 2025-02-01 Ben 2000 rent{control}"
  with_tool(() => {
    expect run_lines(lines).stdout.ends_with("\nAnn owes Ben 3,600.00.\n")
  })
}

test "a control character makes no new purchase, partner, note or category" with scenarios {
  car = "buy 2025-01-01 Ben 100 transport car; buy 2025-01-01 Ben\u{7f} 100 transport c\u{7f}ar"
  food = "spend 2025-01-01 Ben 100 food market"
  with_tool(() => {
    expect row_of(run_lines(car).stdout, "car") == "car 200.00 100.00 100.00 -"
    expect run_lines("{food}\u{7f}; cancel {food}") == run_lines("")

    no_category = run_lines("spend 2025-01-01 Ben 100 \u{7f}")
    expect no_category.exit_code == 1 and no_category.stderr.starts_with("resplit: line 2: ")
  })
}
