test "a split that was saved in version 1 keeps every share but one of 0" (total: Amount) {
  var shares = Map<Text, Amount>()
  shares["ann"] = total
  expect Split.upgrade(SplitV1 { total, shares }) == Split.whole("ann", total)
}
