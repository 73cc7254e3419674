// The items that a run has done, and those that can go next. None of this needs any counting.
part proofs/beginning

import ./precedence { Precedence, is_highest, is_lowest, max_repeats }
import ./theory/beginnings { can_go_next, is_beginning, is_needed }
import ./theory/lists { position }
import ./theory/merging { apart_from }

pub type BadStep =
  | no_such_item(Int)
  | already_done(Int)
  | waiting(Int, Int)  // The item, and the lowest undone item with an edge to it.

BadStep is Shown {
  fn text(self) -> Text {
    match self {
      :no_such_item(item) => "item {item} doesn't exist"
      :already_done(item) => "item {item} is already done"
      :waiting(item, other) => "item {item} is still waiting for item {other}"
    }
  }
}

pub type BadTakeBack =
  | no_such_item(Int)
  | not_done(Int)
  | needed(Int, Int)  // The item, and the lowest done item with an edge from it.

BadTakeBack is Shown {
  fn text(self) -> Text {
    match self {
      :no_such_item(item) => "item {item} doesn't exist"
      :not_done(item) => "item {item} isn't done"
      :needed(item, other) => "item {item} is needed by item {other}, which is done"
    }
  }
}

// A wait is really at most the number of edges, but a proof only knows that each of up to 2^30
// items has at most `max_repeats` edges to it. That bound is why the waits are i128s, and shows
// that adding to one can't overflow.
const max_wait = i128(max_repeats) << 30

// The first few items of a valid order.
pub type Beginning {
  pub readonly rules: read Precedence,
  pub readonly done: List<Int>,
  done_at: List<u32?>,  // Where each item is in `done`.
  waits: List<i128>,    // For each item, the number of edges to it from undone items.
  ready: Set<Int>,
}
  claim is_beginning(@rules.edges, @rules.item_count, @done)
  claim @done_at.size == @waits.size == @rules.item_count and is_where_done(@done_at, @done)
  claim every item, wait in @waits { wait == waits_for(@rules, @done, @rules.item_count, item) }
  claim every item: Int { @ready.has(item) == is_next(@rules, @done, item) }

// The item isn't done, and all that have an edge to it are.
pub spec fn is_next(rules: Precedence, done: [Int], item: Int) -> Bool {
  0 <= item < rules.item_count and can_go_next(rules.edges, done, item)
}

// The reason is true of a step by this item.
pub spec fn is_reason(rules: Precedence, done: [Int], item: Int, reason: BadStep) -> Bool {
  match reason {
    :no_such_item(named) => named == item and not 0 <= item < rules.item_count
    :already_done(named) => named == item and done.has(item)
    :waiting(named, other) => {
      named == item
        and not done.has(item)
        and rules.edges.has((other, item))
        and not done.has(other)
        and every edge in rules.edges { edge.1 != item or edge.0 >= other or done.has(edge.0) }
    }
  }
}

// The reason is true of a request to take this item back.
pub spec fn is_reason_to_keep(
  rules: Precedence,
  done: [Int],
  item: Int,
  reason: BadTakeBack,
) -> Bool {
  match reason {
    :no_such_item(named) => named == item and not 0 <= item < rules.item_count
    :not_done(named) => named == item and 0 <= item < rules.item_count and not done.has(item)
    :needed(named, other) => {
      named == item
        and done.has(item)
        and rules.edges.has((item, other))
        and done.has(other)
        and every edge in rules.edges { edge.0 != item or edge.1 >= other or not done.has(edge.1) }
    }
  }
}

pub fn Beginning.new(rules: Precedence) -> Beginning {
  claim identical(result.rules, rules) and result.done.is_empty()

  var waits = List<i128>.filled(rules.item_count, 0), ready = Set<Int>()
  for item in 0..rules.item_count {
    invariant every each, wait in waits { wait == waits_for(rules, [], item, each) }

    prove every each, wait in waits { wait <= max_wait } by { waits_are_few(rules, [], item, each) }
    add_waits(edit waits, rules.successors(item))
  }

  prove every item, wait in waits { (wait == 0) == is_next(rules, [], item) } by {
    waits_for_nothing(rules, [], item)
  }

  for item, wait in waits {
    invariant every each: Int {
      ready.has(each) == (each < item and is_next(rules, [], each))
    }

    if wait == 0 { ready.add(item) }
  }

  Beginning { rules, done: [], done_at: List.filled(rules.item_count, none), waits, ready }
}

pub fn Beginning.is_ready(self, item: Int) -> Bool {
  claim result == is_next(@rules, @done, item)

  @ready.has(item)
}

// Lowest first.
pub fn Beginning.ready_items(self) -> List<Int> {
  claim lists.is_ascending(result)
  claim every item: Int { result.has(item) == is_next(@rules, @done, item) }

  @ready.keys().sorted()
}

// Where the item is among the done ones, if it's done.
internal fn Beginning.when_done(self, item: Int) -> Int? {
  proved require 0 <= item < @rules.item_count
  claim if result is some(at) {
    0 <= at < @done.size and at == position(@done, item)
  } else {
    not @done.has(item)
  }

  Int(try @done_at[item])
}

// Whether `first` is done, and `second` was done later or not at all.
internal fn Beginning.is_ahead(self, first: Int, second: Int) -> Bool {
  proved require 0 <= first < @rules.item_count and 0 <= second < @rules.item_count
  claim result == (position(@done, first) < position(@done, second))

  @when_done(first) is some(at) and at < (@when_done(second) else @done.size)
}

internal fn Beginning.earliest(self, item: Int) -> Int {
  proved require 0 <= item < @rules.item_count
  claim is_lowest(@rules.completions(@done), item, result)

  proof if @done.has(item) { precedence.stays_put(@rules, @done, item) }
  if @when_done(item) is some(at) { return at }
  leading = @rules.search_back(item)
  proof precedence.earliest_after(@rules, @done, item, leading)
  prove leading.count(other => @done_at[other] is none) == apart_from(leading, @done).size
  @done.size + leading.count(other => @done_at[other] is none) - 1
}

internal fn Beginning.latest(self, item: Int) -> Int {
  proved require 0 <= item < @rules.item_count
  claim is_highest(@rules.completions(@done), item, result)

  proof if @done.has(item) { precedence.stays_put(@rules, @done, item) }
  if @when_done(item) is some(at) { return at }

  // Nothing that follows an undone item is done, so the run hasn't changed how late it can be.
  latest = @rules.latest(item)
  proof precedence.latest_after(@rules, @done, item, latest)
  latest
}

// Fails, and says why, unless the item can go next.
pub fn Beginning.check(self, item: Int) fails BadStep {
  claim succeeds == is_next(@rules, @done, item)
  claim if fails reason { is_reason(@rules, @done, item, reason) }

  if not 0 <= item < @rules.item_count { fail :no_such_item(item) }
  if @done_at[item] is not none { fail :already_done(item) }
  if @is_ready(item) { return }
  undone = @rules.predecessors(item).filter(other => @done_at[other] is none)
  fail :waiting(item, undone.min() else never)
}

// Returns the item's position if the other done items can stay done without it. Otherwise this
// fails, and says why.
pub fn Beginning.check_take_back(self, item: Int) -> Int fails BadTakeBack {
  claim succeeds == (@done.has(item) and not is_needed(@rules.edges, @done, item))
  claim if succeeds { 0 <= result < @done.size and @done[result] == item }
  claim if fails reason { is_reason_to_keep(@rules, @done, item, reason) }

  if not 0 <= item < @rules.item_count { fail :no_such_item(item) }
  at = @when_done(item) else fail :not_done(item)
  needing = @rules.successors(item).filter(other => @done_at[other] is not none)
  if needing.min() is some(other) { fail :needed(item, other) }
  at
}

internal fn Beginning.push(edit self, item: Int) {
  proved require is_next(@rules, @done, item)
  claim identical(@rules, old @rules) and @done == old @done + [item]

  spec before = @done
  proof step_is_local(@rules, before, item)
  @done_at[item] = u32(@done.size)
  @done.push(item)
  @ready.swap_remove(item)
  laters = @rules.successors(item)
  remove_waits(edit @waits, laters)
  for at, later in laters {
    invariant every each: Int {
      @ready.has(each)
        == if laters[..at].has(u32.wrap(each)) and 0 <= each < @waits.size {
          @waits[each] == 0
        } else {
          each != item and is_next(@rules, before, each)
        }
    }

    if @waits[later] == 0 { @ready.add(Int(later)) }
  }
}

pub fn Beginning.pop(edit self) -> Int? {
  claim identical(@rules, old @rules) and result == (old @done).last()
  claim if result is some(item) {
    old @done == @done + [item] and is_next(@rules, @done, item)
  } else {
    @done == old @done
  }

  item = try @done.pop()
  prove old @done == @done + [item]
  proof beginnings.one_more(@rules.edges, @rules.item_count, @done, item)
  proof step_is_local(@rules, @done, item)
  @done_at[item] = none
  @ready.add(item)
  laters = @rules.successors(item)
  prove every each, wait in @waits { wait <= max_wait } by {
    waits_are_few(@rules, old @done, @rules.item_count, each)
  }

  add_waits(edit @waits, laters)
  for at, later in laters {
    invariant every each: Int {
      @ready.has(each)
        == (not (laters[..at].has(u32.wrap(each)) and 0 <= each < @waits.size)
          and (each == item or is_next(@rules, old @done, each)))
    }

    @ready.swap_remove(Int(later))
  }

  item
}

fn add_waits(edit waits: [i128], items: [u32]) {
  proved require every item in items { item < waits.size }
  proved require waits.size <= 1 << 30 and every wait in waits { wait <= max_wait }
  claim never panics
  claim every item, wait in waits { wait == (old waits)[item] + items.count_of(u32(item)) }

  for item in items { waits[item] += 1 }
}

fn remove_waits(edit waits: [i128], items: [u32]) {
  proved require every item in items { item < waits.size }
  proved require waits.size <= 1 << 30 and every wait in waits { wait >= 0 }
  claim never panics
  claim every item, wait in waits { wait == (old waits)[item] - items.count_of(u32(item)) }

  for item in items { waits[item] -= 1 }
}
