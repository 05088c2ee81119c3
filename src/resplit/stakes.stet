// Who owns how much of the lasting things that the couple bought.
import unicode
import ./expenses { Line }
import ./shares { Amount, Shares }
import ./statement { Statement }

// Stakes are counted at cost, whatever the thing is worth today.
pub type Asset { pub readonly name: Text, pub readonly cost: Amount, pub readonly stakes: Shares }
  claim @stakes.first + @stakes.second == @cost

// A partner owns the part that they bear. But a gift belongs to whoever received it.
fn stakes_bought(line: Line) -> Shares {
  claim result.first + result.second == line.expense.amount
  claim if line.expense.is_gift {
    result.of(line.expense.payer) == 0
  } else {
    result == line.shares
  }

  expense = line.expense
  if expense.is_gift { Shares(expense.payer, 0, expense.amount) } else { line.shares }
}

fn Asset.add_payment(edit self, line: Line) {
  claim @cost == old @cost + line.expense.amount

  bought = stakes_bought(line)
  @cost += line.expense.amount
  @stakes.first += bought.first
  @stakes.second += bought.second
}

// Gathers the payments toward each asset. Names that differ only in case are the same asset.
pub fn assets(statement: Statement) -> List<Asset> {
  var by_name = Map<Text, Asset>()
  for month in statement.months {
    for line in month.lines {
      name = line.expense.asset else continue
      unpaid = Asset { name, cost: 0, stakes: Shares {} }
      by_name.get_or_insert(unicode.name_key(name), unpaid).add_payment(line)
    }
  }

  by_name.values()
}
