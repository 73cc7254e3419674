# orders
A Stet package that counts, lists and uniformly samples the orders that a set of precedence edges allows.
