// Counts, lists and uniformly samples the orders that a set of precedence edges allows.

pub module
