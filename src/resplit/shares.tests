test "an amount is divided to the nearest cent" {
  thirds = Ratio { first: 2, second: 1 }
  expect thirds.divide(100, each(Partner.all)) == Shares { first: 66.67, second: 33.33 }
}

test "the payer bears the odd cent of a tie" {
  expect even.divide(0.05, :first) == Shares { first: 0.03, second: 0.02 }
  expect even.divide(0.05, :second) == Shares { first: 0.02, second: 0.03 }
}

test "a partner with no weight bears nothing" {
  expect Ratio { first: 0, second: 7 }.divide(9.99, each(Partner.all)) == Shares { second: 9.99 }
}

test "the largest amount can be divided by the largest weights" {
  most = Int.max_value()
  shares = Ratio { first: most, second: most }.divide(Money.units(most), :first)
  expect (shares.first.units, shares.second.units) == (most / 2 + 1, most / 2)
}

test "an amount is divided the same way, whichever partner is named first" (
  ratio: Ratio,
  amount: Amount,
  payer: Partner,
) {
  swapped = Ratio { first: ratio.second, second: ratio.first }
  expect ratio.divide(amount, payer).first == swapped.divide(amount, payer.other()).second
}
