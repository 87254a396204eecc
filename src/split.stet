// The division of an order's value among people.
import server/store
import ./money { Amount }

pub type Split { pub readonly total: Amount, pub readonly shares: Map<Text, Amount> }
  claim @shares.values().sum() == @total

  // A share of 0 is always left out, so two splits are equal just when everyone's share is.
  // allow(slow-guard): an order has only a few shares.
  claim every _, share in @shares { share > 0 }

pub Split is store.Row {
  version = 2

  fn upgrade(take old: SplitV1) -> Split {
    Split.of(old.total, old.shares) else panic("the shares added up")
  }
}

// In version 1, an order of no value had one share, of 0.
type SplitV1 { total: Amount, shares: Map<Text, Amount> }
  claim @shares.values().sum() == @total

pub SplitV1 is store.Row

pub fn Split.whole(person: Str, total: Amount) -> Split {
  claim result.total == total and result.share(person) == total

  var shares = Map<Text, Amount>()
  if total > 0 { shares[person] = total }
  Split { total, shares }
}

// Returns none unless the shares add up to the total.
pub fn Split.of(total: Amount, take shares: Map<Text, Amount>) -> Split? {
  claim (result is not none) == ((old shares).values().sum() == total)
  claim if result is some(split) {
    split.total == total
      and every person: Text { split.share(person) == ((old shares).get(person) else 0) }
  }

  shares.retain((_, share) => share > 0)
  if shares.values().sum() == total { Split { total, shares } } else { none }
}

pub fn Split.share(self, person: Str) -> Amount { @shares.get(person) else 0 }
