// Amounts in the company's one currency.
pub type Money = Decimal(2)

// The value of an order, or a share of one.
pub type Amount = Money where 0 <= it <= 10_000_000_000
