// Limits a call's time and memory. A step is a byte that's kept, or a few nanoseconds of work. It
// can be 30 in a graph that's too large for the processor's cache.

// What the budget is charged for keeping a part, a word of a set or a count, and a link to a part.
pub const part_steps = 200
pub const word_steps = 8
pub const link_steps = 16

pub data OverBudget { budget: Int }

OverBudget is Shown {
  fn text(self) -> Text { "counting needs more than its budget of {@budget} steps" }
}

pub type Budget { pub readonly limit: Int, pub readonly left: Int }

pub fn Budget.new(limit: Int) -> Budget { Budget { limit, left: limit } }

// An i128 holds the product of any two sizes, so working out a charge can't overflow.
pub fn Budget.spend(edit self, steps: i128) fails OverBudget {
  require steps >= 0
  claim if succeeds { 0 <= @left and @left == old @left - steps }

  if steps > @left { fail OverBudget { budget: @limit } }
  @left -= Int(steps)
}

// For memory that's soon freed again. It has to fit in what's left, but doesn't use any of that up.
pub fn Budget.check_room(self, bytes: i128) fails OverBudget {
  if bytes > @left { fail OverBudget { budget: @limit } }
}
