// The calls that need the orders to have been counted, and what each promises.

part proofs/counted

import big { Nat }
import ./budget { Budget, OverBudget }
import ./drawing { BadRandomness }
import ./exact { Overflow }
import ./indexes
import ./numbering
import ./pairs
import ./plan { Plan }
import ./planning
import ./precedence { BadOrder, Precedence }
import ./theory/lists
import ./theory/renaming { is_renaming, renamed }
import ./theory/tallies

pub const default_budget = 500_000_000

// All the valid orders of a graph. They're counted, and not stored.
pub type Orders { pub readonly rules: Precedence, internal readonly plan: Plan }
  claim @plan.items.size == @rules.item_count
  claim @plan.members(@plan.whole) == range_list(0, @rules.item_count)
  claim is_renaming(@rules.edges, @plan.links, @plan.items, @plan.places)

// Counts the orders. That's hard in general, so it gives up once it has used `max_steps`.
pub fn Orders.new(take rules: Precedence, max_steps: Int = default_budget) -> Orders
    fails OverBudget {
  claim if succeeds { identical(result.rules, old rules) }

  var steps = Budget.new(max_steps)
  Orders { plan: planning.plan_of(rules, edit steps), rules }
}

// Returns the number of valid orders, which is at least 1.
pub fn Orders.count(self) -> Int fails Overflow {
  claim fails == (@big_count().value() > Int.max_value())
  claim if succeeds { result == @big_count().value() }

  exact.to_int(@big_count())
}

pub fn Orders.big_count(self) -> read Nat {
  claim result.value() == @rules.valid_orders().size
  claim result.value() >= 1

  proof @plan.describe(@plan.whole)
  proof renaming.same_counts(@rules.edges, @plan.links, @plan.items, @plan.places, _ => true)
  @plan.part(@plan.whole).count
}

// The index of a valid order, for claims. core/indexes.stet spells it out.
pub spec fn Orders.index_of(self, order: [Int]) -> Int {
  indexes.index_in(@plan, @plan.whole, renamed(order, @plan.places))
}

// Returns the order with this index, counting from 0, or none if there's no such order. The
// numbering isn't dictionary order. It depends only on the number of items and the forced pairs.
pub fn Orders.nth(self, index: Int) -> List<Int>? {
  claim (result is not none) == (0 <= index < @big_count().value())
  claim if result is some(order) { @rules.allows(order) and @index_of(order) == index }
  claim if result is some(order) { @rank(order) == index }

  @big_nth(Nat.from_u64(try u64.of(index)))
}

pub fn Orders.big_nth(self, index: Nat) -> List<Int>? {
  claim (result is not none) == (index.value() < @big_count().value())
  claim if result is some(order) { @rules.allows(order) and @index_of(order) == index.value() }
  claim if result is some(order) { @big_rank(order).value() == index.value() }

  if index.compare(@big_count()) >= 0 { return none }
  @order_at(index)
}

fn Orders.order_at(self, index: Nat) -> List<Int> {
  proved require index.value() < @plan.count(@plan.whole)
  claim @rules.allows(result) and @index_of(result) == index.value()

  proof order_by_item(self, index.value())
  numbering.nth(@plan, index)
}

// Returns the index that `nth` takes for this order.
pub fn Orders.rank(self, order: [Int]) -> Int fails BadOrder | Overflow {
  claim (fails BadOrder) == not @rules.allows(order)
  claim (fails Overflow) == (@rules.allows(order) and @index_of(order) > Int.max_value())
  claim if succeeds { @rules.allows(order) and result == @index_of(order) }
  claim if succeeds { result == @big_rank(order).value() }

  exact.to_int(@big_rank(order))
}

pub fn Orders.big_rank(self, order: [Int]) -> Nat fails BadOrder {
  claim succeeds == @rules.allows(order)
  claim if succeeds { result.value() == @index_of(order) < @big_count().value() }

  @rules.check(order)
  proof order_by_place(self, order)
  numbering.rank(@plan, order)
}

// No valid order is missed: each is what `big_nth` gives for its rank.
pub proof fn Orders.nth_undoes_rank(self, order: [Int], index: Nat) {
  require @rules.allows(order), index.value() == @index_of(order)

  // Any claim is about the calls that return, but an importer's proof needs that said.
  claim if @big_nth(index) returns found { found == some(order) }

  order_by_place(self, order)
  prove index.value() < @big_count().value()
  if @big_nth(index) is some(found) {
    order_by_place(self, found)
    indexes.indexes_differ(
      @plan,
      @plan.whole,
      renamed(order, @plan.places),
      renamed(found, @plan.places),
    )
  }
}

// Draws an order. Each call of `random_word` has to return 64 random bits, as `() => rng.next()`
// does, and then every valid order is equally likely. Fewer skew the draw with no error, so make
// each word from two draws of a 32-bit source. The same bits give the same order.
pub fn Orders.sample<E>(self, random_word: fn() -> u64 fails E) -> List<Int>
    fails BadRandomness | E {
  claim if succeeds { @rules.allows(result) }

  // The order is the one whose index was drawn, in a single draw from all of them.
  claim drawing.below.calls.size == 1
  claim before drawing.below(limit, _) { limit.value() == @rules.valid_orders().size }
  claim if succeeds {
    last drawing.below returned index and @index_of(result) == index.value()
  }

  @order_at(drawing.below(@big_count(), random_word))
}

// Returns how many of the orders put `first` somewhere before `second`. It has a budget of its own,
// since it can take more work than counting did.
pub fn Orders.count_before(self, first: Int, second: Int, max_steps: Int = default_budget) -> Int
    fails OverBudget | Overflow {
  require 0 <= first < @rules.item_count, 0 <= second < @rules.item_count

  spec count = @rules.orders_with(first, second)
  claim (fails OverBudget) == (@big_count_before(first, second, max_steps) fails)
  claim if not (fails OverBudget) { (fails Overflow) == (count > Int.max_value()) }
  claim if succeeds { result == count }
  claim if succeeds {
    result == @big_count_before(first, second, max_steps).value()
  }

  exact.to_int(@big_count_before(first, second, max_steps))
}

pub fn Orders.big_count_before(
  self,
  first: Int,
  second: Int,
  max_steps: Int = default_budget,
) -> Nat fails OverBudget {
  require 0 <= first < @rules.item_count, 0 <= second < @rules.item_count
  claim if succeeds { result.value() == @rules.orders_with(first, second) }
  claim if first == second or @rules.is_forced(first, second) or @rules.is_forced(second, first) {
    succeeds
  }

  proof pair_by_place(self, first, second)
  proof @rules.pair_by_position(first, second)
  if first == second or @rules.is_forced(second, first) { return Nat.zero() }
  if @rules.is_forced(first, second) { return @big_count() }
  var steps = Budget.new(max_steps)
  pairs.count_before(@plan, @plan.places[first], @plan.places[second], edit steps)
}

// Returns the share of the orders that put `first` before `second`, rounded to the nearest F64. A
// share that's very near 0 or 1 may round to it, so ask `is_forced` whether a pair is certain.
pub fn Orders.chance_before(self, first: Int, second: Int, max_steps: Int = default_budget) -> F64
    fails OverBudget {
  require 0 <= first < @rules.item_count, 0 <= second < @rules.item_count
  claim fails == (@big_count_before(first, second, max_steps) fails)

  exact.to_chance(@big_count_before(first, second, max_steps), @big_count())
}

// Lists the orders one at a time, by index.
pub fn Orders.iter(self) -> Iter {
  claim identical(result.orders, self) and result.index.value() == 0

  @iter_from(Nat.zero())
}

// Lists the orders from this index on, so that a long listing can be resumed or shared out.
pub fn Orders.iter_from(self, take index: Nat) -> Iter {
  claim identical(result.orders, self) and result.index == index

  Iter { orders: self, index }
}

pub type Iter { orders: read Orders, index: Nat }

pub Iter is Iterator {
  fn next(edit self) -> List<Int>? {
    spec index = (old @index).value()
    claim identical(@orders, old @orders)
    claim (result is not none) == (index < @orders.big_count().value())
    claim @index.value() == index + Int(result is not none)
    claim if result is some(order) {
      @orders.rules.allows(order) and @orders.index_of(order) == index
    }

    // This form shows that a caller's `for` loop ends.
    claim result is none or old @index.value() < @index.value() <= @orders.rules.valid_orders().size

    order = try @orders.big_nth(@index)
    @index = @index.add(exact.of(1))
    order
  }
}
