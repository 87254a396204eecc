# Notes

## Open questions
SPEC.md is a short brief. These are the answers that the program takes until the owner gives others.

- **Is "appeal once" for each person or for each dispute?** For each person. An appeal can cut the
  share of someone who won the first ruling, and they would otherwise have had no appeal.
- **Who rules when no shared manager is left,** as when the top manager is a claimant or has already
  ruled? Anyone whom the admin has made an arbiter. The dispute waits until there is one.
- **What is the company's policy?** A percentage for each of three stages (lead, proposal and close)
  goes to whoever held the account on that stage's day. The admin sets the percentages.
- **What is a deadlock?** No agreement by the policy's deadline, or a claimant's saying so once
  somebody has countered.
- **Does a higher rate apply to the whole quarter?** No, only to the part of the total above its
  threshold. That is why a split changes the commission on later sales and not on earlier ones.
- **When is a quarter closed?** When finance closes it, and not when its last day passes.
- **Can an order be corrected or canceled?** No. That would reduce shares with neither agreement nor
  a ruling, and the brief has no rule for it.

## Rules that must always hold
1. The credited shares of an order add up to exactly its value.
2. Nobody's share is reduced without their agreement, or a ruling that they could appeal.
3. Nobody appeals twice in a dispute, and nobody hears an appeal against their own ruling.
4. No claimant rules on their own dispute. It goes to the lowest shared manager who isn't one.
5. No credit in a closed quarter moves unless someone in finance, who isn't a claimant, approves.
6. The change in commission that a proposal shows is the change that settling it would make.
7. Nobody accepts, appeals or rules in someone else's name.
