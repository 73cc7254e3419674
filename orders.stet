// Counts, lists and uniformly samples the orders that a set of precedence edges allows, and follows
// a run through them.
//
// The code is all in core/, so that each function with a `proved require` can be `internal`. If one
// were `pub`, every program that uses this package would have to prove it again for each release.

pub module

must only panic explicitly
must terminate

import ./core/beginning
import ./core/budget
import ./core/counted
import ./core/drawing
import ./core/exact
import ./core/precedence
import ./core/run

pub type Precedence = precedence.Precedence
pub type PositionRange = precedence.PositionRange
pub type Orders = counted.Orders
pub type Iter = counted.Iter
pub type Run = run.Run
pub type RunIter = run.RunIter

pub type BadGraph = precedence.BadGraph
pub type BadOrder = precedence.BadOrder
pub type BadRandomness = drawing.BadRandomness
pub type BadStep = beginning.BadStep
pub type BadTakeBack = beginning.BadTakeBack
pub type OtherBeginning = run.OtherBeginning
pub type OverBudget = budget.OverBudget
pub type Overflow = exact.Overflow

// Enough steps for seconds of work, in about half a gigabyte of memory besides the graph's own.
pub const default_budget = counted.default_budget
