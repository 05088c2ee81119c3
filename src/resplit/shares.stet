// Money, the two partners, and how one amount is divided between them.
pub module

pub type Money = Decimal(2)
pub type Amount = Money where it >= 0

pub type Partner = first | second

pub fn Partner.other(self) -> Partner {
  claim result != self

  if self is :first { :second } else { :first }
}

// An amount for each partner.
pub data Shares { first: Amount = 0, second: Amount = 0 }

// Gives `own` to `partner`, and `others` to the other one.
pub fn Shares.new(partner: Partner, own: Amount, others: Amount) -> Shares {
  claim result.of(partner) == own and result.of(partner.other()) == others

  match partner {
    :first => Shares { first: own, second: others }
    :second => Shares { first: others, second: own }
  }
}

pub fn Shares.of(self, partner: Partner) -> Amount {
  if partner is :first { @first } else { @second }
}

pub fn Shares.total(self) -> Amount { @first + @second }

// The proportion in which a cost is borne, such as 3 to 2.
pub data Ratio { first: Int, second: Int }
  where first >= 0 and second >= 0 and (first > 0 or second > 0)

pub const even: Ratio = Ratio { first: 1, second: 1 }

claim even.first == even.second

pub fn Ratio.of(self, partner: Partner) -> Int {
  if partner is :first { @first } else { @second }
}

// Whether each share is within half a cent of its exact part of `amount`.
pub spec fn is_proportional(shares: Shares, amount: Amount, ratio: Ratio) -> Bool {
  whole = ratio.first + ratio.second
  -whole <= 2 * (shares.first.units * whole - amount.units * ratio.first) <= whole
    and -whole <= 2 * (shares.second.units * whole - amount.units * ratio.second) <= whole
}

// Divides `amount` to the nearest cent. At exactly half a cent, `payer` bears the odd one.
pub fn Ratio.divide(self, amount: Amount, payer: Partner) -> Shares {
  claim result.first + result.second == amount
  claim is_proportional(result, amount, self)
  claim never panics

  // The partner who didn't pay is never rounded up by as much as half a cent.
  claim (2 * result.of(payer.other()).units - 1) * (@first + @second)
    < 2 * amount.units * @of(payer.other())

  whole = i128(@first) + i128(@second)
  exact = i128(amount.units) * i128(@of(payer))
  own = Money.units(Int((exact + whole / 2) / whole))
  Shares(payer, own, amount - own)
}

pub proof fn paying_never_lowers_share(ratio: Ratio, amount: Amount, partner: Partner) {
  claim ratio.divide(amount, partner.other()).of(partner)
    <= ratio.divide(amount, partner).of(partner)
}
