// The division of an order's value among people.
import server/store
import ./money { Amount }

pub type Split { pub readonly total: Amount, pub readonly shares: Map<Text, Amount> }
  claim @shares.values().sum() == @total

pub Split is store.Row

pub fn Split.whole(person: Str, total: Amount) -> Split {
  claim result.total == total and result.share(person) == total

  var shares = Map<Text, Amount>()
  shares[person] = total
  Split { total, shares }
}

// Returns none unless the shares add up to the total. Shares of 0 are left out.
pub fn Split.of(total: Amount, take shares: Map<Text, Amount>) -> Split? {
  claim (result is not none) == ((old shares).values().sum() == total)
  claim if result is some(split) {
    split.total == total
      and every person: Text { split.share(person) == ((old shares).get(person) else 0) }
  }

  shares.retain((_, share) => share > 0)
  if shares.values().sum() == total { Split { total, shares } } else { none }
}

pub fn Split.share(self, person: Str) -> Amount { @shares.get(person) else 0 }
