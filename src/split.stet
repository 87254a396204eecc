// The division of an order's value among people.
import server/store
import ./money { Amount }

pub type Split { pub readonly total: Amount, pub readonly shares: Map<Text, Amount> }
  claim @shares.values().sum() == @total

pub Split is store.Row

pub fn Split.whole(person: Str, total: Amount) -> Split {
  claim result.total == total and result.share(person) == total

  var shares = Map<Text, Amount>()
  shares[person] = total
  Split { total, shares }
}

pub fn Split.share(self, person: Str) -> Amount { @shares.get(person) else 0 }
