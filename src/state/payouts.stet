// Looking up the payouts that have been made.
part of state

pub fn State.last_payout(self) -> Payout? { @payouts.get(@payouts.size()) }

// Returns a person's lines in all payouts, oldest first.
pub fn State.lines_of(self, person: Str) -> List<Line> { @lines.all().under(person).values() }
