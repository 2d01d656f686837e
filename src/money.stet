// Exact amounts, all in the one currency that the tour file uses.

pub type Money = Decimal(2)
pub type Price = Money where it >= 0

// A total doesn't fit in 64 bits. The tour file's numbers have no upper limits of their own.
pub data Overflow {}
