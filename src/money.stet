// Exact amounts, in the one currency that the company keeps its books in.

pub type Money = Decimal(2)

// What an item opens with, or an event moves. The event says which way, so it's never negative.
pub type Amount = Money where it >= 0, "can't be negative"
