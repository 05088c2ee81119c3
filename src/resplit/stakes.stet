// Who owns how much of the lasting things that the couple bought.
pub module

import ./expenses { Line }
import ./shares { Amount, Partner, Shares }
import ./spelling { name_key }
import ./statement { Month, Statement }

// Stakes are counted at cost, whatever the thing is worth today.
pub type Asset { pub readonly name: Text, pub readonly cost: Amount, pub readonly stakes: Shares }
  claim @stakes.first + @stakes.second == @cost

// A partner owns the cents that they bear. But a gift belongs to whoever received it.
pub spec fn owned(line: Line, partner: Partner) -> Int {
  if not line.expense.is_gift { return line.shares.of(partner).units }
  if partner == line.expense.payer { 0 } else { line.expense.amount.units }
}

// Whether `line` paid toward the asset whose name has this key.
pub spec fn pays_toward(line: Line, key: Text) -> Bool {
  line.expense.asset is some(name) and name_key(name) == key
}

pub spec fn was_bought(months: [Month], key: Text) -> Bool {
  any month in months {
    any line in month.lines { pays_toward(line, key) }
  }
}

pub spec fn stake_from(lines: [Line], key: Text, partner: Partner) -> Int {
  lines.sum(line => if pays_toward(line, key) { owned(line, partner) } else { 0 })
}

pub spec fn stake_after(months: [Month], key: Text, partner: Partner) -> Int {
  months.sum(month => stake_from(month.lines, key, partner))
}

fn stakes_bought(line: Line) -> Shares {
  claim result.first + result.second == line.expense.amount
  claim if line.expense.is_gift {
    result.of(line.expense.payer) == 0
  } else {
    result == line.shares
  }

  expense = line.expense
  if expense.is_gift { Shares(expense.payer, 0, expense.amount) } else { line.shares }
}

fn Asset.add_payment(edit self, line: Line) {
  claim @cost == old @cost + line.expense.amount
  claim every partner: Partner {
    @stakes.of(partner).units == (old @stakes).of(partner).units + owned(line, partner)
  }

  bought = stakes_bought(line)
  @cost += line.expense.amount
  @stakes.first += bought.first
  @stakes.second += bought.second
}

// The assets that have been found so far.
type Holdings { by_name: Map<Text, Asset> = Map() }
  claim every key, asset in @by_name { name_key(asset.name) == key }

spec fn Holdings.stake(self, key: Text, partner: Partner) -> Int {
  if @by_name.get(key) is some(asset) { asset.stakes.of(partner).units } else { 0 }
}

fn Holdings.add_payments(edit self, lines: [Line]) {
  claim every key: Text {
    @by_name.has(key) == ((old @by_name).has(key) or any line in lines { pays_toward(line, key) })
  }

  claim every key: Text {
    every partner: Partner {
      @stake(key, partner) == (old self).stake(key, partner) + stake_from(lines, key, partner)
    }
  }

  for at, line in lines {
    invariant every key: Text {
      every partner: Partner {
        @stake(key, partner)
          == (old self).stake(key, partner) + stake_from(lines[..at], key, partner)
      }
    }

    name = line.expense.asset else continue
    unpaid = Asset { name, cost: 0, stakes: Shares {} }
    @by_name.get_or_insert(name_key(name), unpaid).add_payment(line)
  }
}

// Gathers the payments toward each asset. Names that have the same key are the same asset.
pub fn assets(statement: Statement) -> List<Asset> {
  // Each stake is just what the payments toward that asset gave that partner.
  claim every asset in result {
    every partner: Partner {
      asset.stakes.of(partner).units == stake_after(statement.months, name_key(asset.name), partner)
    }
  }

  // Whatever was bought is listed once, and nothing else is.
  claim every month in statement.months {
    every line in month.lines {
      line.expense.asset is none or any asset in result { pays_toward(line, name_key(asset.name)) }
    }
  }

  claim every at, asset in result {
    every earlier in 0..at { name_key(result[earlier].name) != name_key(asset.name) }
  }

  claim every asset in result { was_bought(statement.months, name_key(asset.name)) }

  var holdings = Holdings {}
  for at, month in statement.months {
    invariant every key: Text {
      holdings.by_name.has(key) == was_bought(statement.months[..at], key)
    }

    invariant every key: Text {
      every partner: Partner {
        holdings.stake(key, partner) == stake_after(statement.months[..at], key, partner)
      }
    }

    invariant every done in statement.months[..at] {
      every line in done.lines {
        if line.expense.asset is some(name) { holdings.by_name.has(name_key(name)) }
      }
    }

    holdings.add_payments(month.lines)
  }

  holdings.by_name.values()
}

// Whatever else was paid toward an asset, and however it was split, a gift of part of it stays with
// the partner who received it.
pub proof fn receiver_keeps_gift(statement: Statement, month: Month, gift: Line) {
  require statement.months.has(month), month.lines.has(gift), gift.expense.is_gift

  claim every asset in assets(statement) {
    if pays_toward(gift, name_key(asset.name)) {
      asset.stakes.of(gift.expense.payer.other()) >= gift.expense.amount
    }
  }

  receiver = gift.expense.payer.other()
  prove every key: Text {
    if pays_toward(gift, key) {
      gift.expense.amount.units <= stake_from(month.lines, key, receiver)
    }
  }

  prove every key: Text {
    stake_from(month.lines, key, receiver) <= stake_after(statement.months, key, receiver)
  }
}
