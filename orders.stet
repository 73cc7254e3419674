// Counts, lists and uniformly samples the orders that a set of precedence edges allows.

pub module

import ./core/precedence

pub type Precedence = precedence.Precedence
pub type BadGraph = precedence.BadGraph
pub type BadOrder = precedence.BadOrder
