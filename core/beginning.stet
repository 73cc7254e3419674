// The items that a run has done, and those that can go next. None of this needs any counting.
import ./precedence { Precedence }

pub type BadStep =
  | no_such_item(Int)
  | already_done(Int)
  | waiting(Int, Int)  // The item, and the lowest undone item with an edge to it.

BadStep is Shown {
  fn text(self) -> Text {
    match self {
      :no_such_item(item) => "item {item} doesn't exist"
      :already_done(item) => "item {item} is already done"
      :waiting(item, other) => "item {item} is still waiting for item {other}"
    }
  }
}

// The first few items of a valid order.
pub type Beginning {
  pub readonly rules: read Precedence,
  pub readonly done: List<Int>,
  positions: List<u32?>,  // Where each item is in `done`.
  waits: List<Int>,       // For each item, the number of edges to it from undone items.
  ready: Set<Int>,
}

pub fn Beginning.new(rules: Precedence) -> Beginning {
  var waits = List.filled(rules.item_count, 0), ready = Set<Int>()
  for item in 0..rules.item_count { add_waits(edit waits, rules.successors(item), 1) }

  for item, wait in waits {
    if wait == 0 { ready.add(item) }
  }

  Beginning { rules, done: [], positions: List.filled(rules.item_count, none), waits, ready }
}

pub fn Beginning.is_ready(self, item: Int) -> Bool { @ready.has(item) }

// Lowest first.
pub fn Beginning.ready_items(self) -> List<Int> { @ready.keys().sorted() }

// Where the item is among the done ones, if it's done.
internal fn Beginning.position(self, item: Int) -> Int? { Int(try @positions[item]) }

// Whether `first` is done, and `second` was done later or not at all.
internal fn Beginning.is_ahead(self, first: Int, second: Int) -> Bool {
  @position(first) is some(at) and at < (@position(second) else @done.size)
}

internal fn Beginning.earliest(self, item: Int) -> Int {
  if @position(item) is some(at) { return at }
  @done.size + @rules.leading_to(item).count(other => @positions[other] is none) - 1
}

internal fn Beginning.latest(self, item: Int) -> Int {
  // Nothing that follows an undone item is done, so the run hasn't changed how late it can be.
  @position(item) else @rules.latest(item)
}

// Fails, and says why, unless the item can go next.
pub fn Beginning.check(self, item: Int) fails BadStep {
  if not 0 <= item < @rules.item_count { fail :no_such_item(item) }
  if @positions[item] is not none { fail :already_done(item) }
  if @is_ready(item) { return }
  undone = @rules.predecessors(item).filter(other => @positions[other] is none)
  fail :waiting(item, undone.min() else never)
}

internal fn Beginning.push(edit self, item: Int) {
  @positions[item] = u32(@done.size)
  @done.push(item)
  @ready.swap_remove(item)
  laters = @rules.successors(item)
  add_waits(edit @waits, laters, -1)
  for later in laters {
    if @waits[later] == 0 { @ready.add(Int(later)) }
  }
}

pub fn Beginning.pop(edit self) -> Int? {
  item = try @done.pop()
  @positions[item] = none
  @ready.add(item)
  laters = @rules.successors(item)
  add_waits(edit @waits, laters, 1)
  for later in laters { @ready.swap_remove(Int(later)) }

  item
}

fn add_waits(edit waits: [Int], items: [u32], change: Int) {
  for item in items { waits[item] += change }
}
