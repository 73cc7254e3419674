// The calls on a run that's under way, and what each promises.
import ./beginning { BadStep, Beginning }
import ./counted { Orders }

// A counted graph, with the items that are done so far. Its *completions* are the whole valid
// orders that begin with those items.
pub type Run { pub readonly orders: read Orders, beginning: Beginning }

// Starts a run with these items done, or fails as the first bad step among them would.
pub fn Run.new(orders: Orders, done: [Int]) -> Run fails BadStep {
  from orders

  var beginning = Beginning.new(orders.rules)
  for item in done {
    beginning.check(item)
    beginning.push(item)
  }

  Run { orders, beginning }
}

// The items that are done, in order.
pub fn Run.done(self) -> [Int] { @beginning.done }

// Returns the items that can go next, lowest first.
pub fn Run.ready(self) -> List<Int> { @beginning.ready_items() }

// Does the item next. If it isn't ready, this fails and changes nothing.
pub fn Run.advance(edit self, item: Int) fails BadStep {
  @beginning.check(item)
  @beginning.push(item)
}

// Takes back the last item that was done and returns it, or returns none if nothing is done.
pub fn Run.undo(edit self) -> Int? { @beginning.pop() }
