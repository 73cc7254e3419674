// The calls on a run that's under way, and what each promises.
part proofs/run

import big { Nat }
import ./beginning { BadStep, BadTakeBack, is_next, is_reason, is_reason_to_keep }
import ./budget { Budget, OverBudget }
import ./counted { Orders, default_budget }
import ./drawing { BadRandomness }
import ./exact { Overflow, Share }
import ./indexes { index_in, is_order_of }
import ./numbering
import ./pairs
import ./plan { Plan }
import ./precedence { BadOrder, PositionRange, Precedence, is_highest, is_lowest, puts_before }
import ./progress { is_rest }
import ./theory/beginnings { is_beginning, undone }
import ./theory/listing
import ./theory/lists { minus, position }
import ./theory/merging { apart_from, only }
import ./theory/renaming { renamed }
import ./theory/tallies
import ./trail { Trail, done_by_place, step_by_place }

// A counted graph, with the items that are done so far. Its *completions* are the whole valid
// orders that begin with those items.
pub type Run { pub readonly orders: read Orders, trail: Trail, completion_count: Nat }
  claim identical(@trail.orders, @orders)
  claim @completion_count.value() == @orders.rules.completions(@trail.beginning.done).size

// Each valid order that begins with the done items, once.
pub spec fn Run.completions(self) -> [List<Int>] {
  @orders.rules.completions(@trail.beginning.done)
}

// The number of completions that take this item next.
pub spec fn Run.completions_by(self, item: Int) -> Int {
  @orders.rules.completions(@trail.beginning.done + [item]).size
}

// The number of completions that put `first` before `second`.
pub spec fn Run.completions_with(self, first: Int, second: Int) -> Int {
  @orders.rules.completions_with(@trail.beginning.done, first, second)
}

// A completion is a valid order that begins with the done items.
pub spec fn Run.allows(self, order: [Int]) -> Bool {
  @orders.rules.allows(order) and @trail.beginning.done.is_prefix_of(order)
}

pub proof fn Run.completions_are_exact(self, order: [Int]) {
  claim @completions().count_of(order) == Int(@allows(order))

  @orders.rules.describe_completion(@done(), order)
}

// A completion's index is the number of completions that the whole graph lists before it.
pub spec fn Run.index_of(self, order: [Int]) -> Int {
  @completions().count(other => @orders.index_of(other) < @orders.index_of(order))
}

// The order is valid, but at this position it doesn't have the item that the run did there.
pub data OtherBeginning { position: Int }

OtherBeginning is Shown {
  fn text(self) -> Text {
    "the order differs from the run's done items at position {@position}"
  }
}

// Starts a run with these items done, or fails as the first bad step among them would.
pub fn Run.new(orders: Orders, done: [Int]) -> Run fails BadStep {
  from orders

  claim succeeds == orders.rules.can_begin_with(done)
  claim if succeeds { identical(result.orders, orders) and result.done() == done }
  claim if fails reason {
    any at, item in done {
      orders.rules.can_begin_with(done[..at]) and is_reason(orders.rules, done[..at], item, reason)
    }
  }

  var trail = Trail.new(orders)
  for at, item in done {
    invariant identical(trail.orders, orders) and trail.beginning.done == done[..at]

    proof step_by_place(orders, done[..at], item)
    proof no_way_on(orders.rules, done, at + 1)
    trail.beginning.check(item)
    trail.push(item)
  }

  // A count can be long, so it's worked out once here, and not after each step.
  prove trail.beginning.done == done
  proof done_by_place(orders, done)
  rest = trail.progress.rest()
  Run { orders, trail, completion_count: rest.part(rest.whole).count }
}

// The items that are done, in order.
pub fn Run.done(self) -> [Int] { @trail.beginning.done }

// Returns the items that can go next, lowest first.
pub fn Run.ready(self) -> List<Int> {
  claim lists.is_ascending(result)
  claim every item: Int { result.has(item) == (@completions_by(item) > 0) }

  prove every item: Int {
    is_next(@orders.rules, @done(), item) == (@completions_by(item) > 0)
  } by {
    step_by_place(@orders, @done(), item)
  }

  @trail.beginning.ready_items()
}

// Does the item next. If it isn't ready, this fails and changes nothing.
pub fn Run.advance(edit self, item: Int) fails BadStep {
  claim succeeds == ((old self).completions_by(item) > 0)
  claim if succeeds {
    identical(@orders, old @orders) and @done() == (old self).done() + [item]
  }

  claim if fails reason {
    identical(self, old self) and is_reason(@orders.rules, @done(), item, reason)
  }

  proof step_by_place(@orders, @done(), item)
  @trail.beginning.check(item)
  @completion_count = @big_count_next(item)
  @trail.push(item)
}

// Takes back the last item that was done and returns it, or returns none if nothing is done.
pub fn Run.undo(edit self) -> Int? {
  claim identical(@orders, old @orders) and result == (old self).done().last()
  claim (old self).done() == if result is some(item) { @done() + [item] } else { @done() }

  item = try @trail.pop()
  @completion_count = @trail.count_from(item, @completion_count)
  item
}

// Takes back a done item, which is then ready again. The others stay done, in their order, so none
// of them may have an edge from it. If this fails, it changes nothing.
pub fn Run.take_back(edit self, item: Int) fails BadTakeBack {
  spec before = (old self).done()
  spec others = minus(before, item)
  claim succeeds == (before.has(item) and (old @orders).rules.can_begin_with(others))
  claim if succeeds { identical(@orders, old @orders) and @done() == others }
  claim if succeeds { @completions_by(item) > 0 }
  claim if fails reason {
    identical(self, old self) and is_reason_to_keep(@orders.rules, @done(), item, reason)
  }

  proof taken_back(@orders, before, item)
  at = @trail.beginning.check_take_back(item)
  laters = copy @done()[at + 1..]
  @trail.rewind(at)
  @trail.extend(laters)

  // The count doesn't depend on the order of the done items, so it changes as if this one had been
  // the last.
  @completion_count = @trail.count_from(item, @completion_count)
}

// Returns the number of completions, which is at least 1.
pub fn Run.count(self) -> Int fails Overflow {
  claim fails == (@completions().size > Int.max_value())
  claim if succeeds { result == @completions().size }

  exact.to_int(@big_count())
}

pub fn Run.big_count(self) -> read Nat {
  claim result.value() == @completions().size and result.value() >= 1

  proof done_by_place(@orders, @done())
  @completion_count
}

// Returns how many of the completions take this item next, which is 0 unless it's ready.
pub fn Run.count_next(self, item: Int) -> Int fails Overflow {
  require 0 <= item < @orders.rules.item_count
  claim fails == (@completions_by(item) > Int.max_value())
  claim if succeeds { result == @completions_by(item) }

  exact.to_int(@big_count_next(item))
}

pub fn Run.big_count_next(self, item: Int) -> Nat {
  require 0 <= item < @orders.rules.item_count
  claim result.value() == @completions_by(item)

  share = @share_next(item)
  exact.divide(@completion_count.mul(share.hits), share.total)
}

// Returns the share of the completions that take this item next, rounded to the nearest F64. A
// share that's very near 0 may round to it, so ask `ready` whether an item can go next.
pub fn Run.chance_next(self, item: Int) -> F64 {
  require 0 <= item < @orders.rules.item_count

  share = @share_next(item)
  exact.to_chance(share.hits, share.total)
}

// The same share as a fraction, whose numbers are usually far shorter than the counts.
fn Run.share_next(self, item: Int) -> Share {
  claim result.total.value() > 0
  claim @completions().size * result.hits.value() == @completions_by(item) * result.total.value()

  proof step_by_place(@orders, @done(), item)
  if not @trail.beginning.is_ready(item) { return Share { hits: Nat.zero(), total: exact.of(1) } }
  @trail.share(item)
}

// Returns the lowest position, from the start of the whole order, that any completion gives the
// item.
pub fn Run.earliest(self, item: Int) -> Int {
  require 0 <= item < @orders.rules.item_count
  claim is_lowest(@completions(), item, result)

  @trail.beginning.earliest(item)
}

// Returns the highest position that any completion gives the item.
pub fn Run.latest(self, item: Int) -> Int {
  require 0 <= item < @orders.rules.item_count
  claim is_highest(@completions(), item, result)

  @trail.beginning.latest(item)
}

// Returns every item's earliest and latest position, by item number. For more than a few items,
// that's much faster than asking about each.
pub fn Run.positions(self) -> List<PositionRange> {
  claim result.size == @orders.rules.item_count
  claim every item, range in result { range.is_exact(@completions(), item) }

  @orders.rules.positions_after(@done())
}

// Positions given all at once are those given one at a time.
pub proof fn Run.positions_agree(self, item: Int) {
  require 0 <= item < @orders.rules.item_count
  claim if @positions() returns ranges and @earliest(item) returns at {
    ranges[item].earliest == at
  }

  claim if @positions() returns ranges and @latest(item) returns at { ranges[item].latest == at }
}

// Returns the completion with this index, counting from 0, or none if there's no such completion.
// They're in the same sequence as in the whole graph's listing.
pub fn Run.nth(self, index: Int) -> List<Int>? {
  claim (result is not none) == (0 <= index < @completions().size)
  claim if result is some(order) { @allows(order) and @index_of(order) == index }

  @big_nth(Nat.from_u64(try u64.of(index)))
}

pub fn Run.big_nth(self, index: Nat) -> List<Int>? {
  claim (result is not none) == (index.value() < @completions().size)
  claim if result is some(order) { @allows(order) and @index_of(order) == index.value() }
  claim if result is some(order) { @big_rank(order).value() == index.value() }

  if index.compare(@big_count()) >= 0 { return none }
  @completion_at(@rest(), index)
}

fn Run.rest(self) -> Plan {
  claim @has_left(result)

  proof done_by_place(@orders, @done())
  @trail.progress.rest()
}

fn Run.completion_at(self, rest: Plan, index: Nat) -> List<Int> {
  proved require @has_left(rest) and index.value() < @completions().size
  claim @allows(result) and @index_of(result) == index.value()

  proof describe_rest(self, rest)
  proof indexes.every_index_is_used(rest, index.value())
  proof index_by_place(self, rest, indexes.order_at(rest, index.value()))
  @done() + numbering.nth(rest, index)
}

// Returns the index that `nth` takes for this whole order.
pub fn Run.rank(self, order: [Int]) -> Int fails BadOrder | OtherBeginning | Overflow {
  claim (fails BadOrder) == not @orders.rules.allows(order)
  claim (fails OtherBeginning) == (@orders.rules.allows(order) and not @allows(order))
  claim (fails Overflow) == (@allows(order) and @index_of(order) > Int.max_value())
  claim if succeeds { result == @index_of(order) }

  exact.to_int(@big_rank(order))
}

pub fn Run.big_rank(self, order: [Int]) -> Nat fails BadOrder | OtherBeginning {
  claim (fails BadOrder) == not @orders.rules.allows(order)
  claim succeeds == @allows(order)
  claim if succeeds { result.value() == @index_of(order) < @completions().size }

  @orders.rules.check(order)
  proof pigeonhole_in_range(@done(), item => item, 0, order.size)
  for at, item in @done() {
    if order[at] != item { fail OtherBeginning { position: at } }
  }

  rest = @rest()
  proof completion_by_place(self, rest, order)
  proof index_by_place(self, rest, renamed(order[@done().size..], rest.places))
  numbering.rank(rest, order[@done().size..])
}

// Two completions are in the same sequence as in the whole graph, and never share an index. So each
// is what `big_nth` gives for its rank.
pub proof fn Run.keeps_the_sequence(self, a: [Int], b: [Int]) {
  require @allows(a), @allows(b)
  claim (@index_of(a) < @index_of(b)) == (@orders.index_of(a) < @orders.index_of(b))
  claim (@index_of(a) == @index_of(b)) == (a == b)

  plan = @orders.plan
  counted.order_by_place(@orders, a)
  counted.order_by_place(@orders, b)
  @orders.rules.describe_completion(@done(), a)
  @orders.rules.describe_completion(@done(), b)

  // Whichever is listed first is among those that are counted for the other.
  lists.more_are_below(@completions(), order => @orders.index_of(order), a, @orders.index_of(b))
  lists.more_are_below(@completions(), order => @orders.index_of(order), b, @orders.index_of(a))
  if @orders.index_of(a) == @orders.index_of(b) {
    indexes.indexes_differ(plan, plan.whole, renamed(a, plan.places), renamed(b, plan.places))
  }
}

// With nothing done, the indexes are the whole graph's.
pub proof fn Run.starts_as_the_whole(self, order: [Int]) {
  require @done().size == 0, @orders.rules.allows(order)
  claim @completions() == @orders.rules.valid_orders()
    and @index_of(order) == @orders.index_of(order)

  plan = @orders.plan
  counted.order_by_place(@orders, order)
  indexes.counts_lower_indexes(plan, renamed(order, plan.places))
  renaming.same_counts(
    @orders.rules.edges,
    plan.links,
    plan.items,
    plan.places,
    other => @orders.index_of(other) < @orders.index_of(order),
  )

  prove every places in listing.orders(plan.links, plan.members(plan.whole)) {
    renamed(renamed(places, plan.items), plan.places) == places
  } by {
    progress.listed_is_order(plan, plan.whole, places)
    renaming.stays_valid(@orders.rules.edges, plan.links, plan.items, plan.places, places)
  }

  prove @completions() == @orders.rules.valid_orders()
  lists.same_count(
    listing.orders(plan.links, plan.members(plan.whole)),
    places => @orders.index_of(renamed(places, plan.items)) < @orders.index_of(order),
    places => index_in(plan, plan.whole, places) < @orders.index_of(order),
  )
}

// Draws a completion, as `Orders.sample` draws an order.
pub fn Run.sample<E>(self, random_word: fn() -> u64 fails E) -> List<Int> fails BadRandomness | E {
  claim if succeeds { @allows(result) }

  // The completion is the one whose index was drawn, in a single draw from all of them.
  claim drawing.below.calls.size == 1
  claim before drawing.below(limit, _) { limit.value() == @completions().size }
  claim if succeeds {
    last drawing.below returned index and @index_of(result) == index.value()
  }

  index = drawing.below(@big_count(), random_word)
  @completion_at(@rest(), index)
}

// Returns how many of the completions put `first` somewhere before `second`. A pair that's forced,
// or that has a done item, uses none of its budget.
pub fn Run.count_before(self, first: Int, second: Int, max_steps: Int = default_budget) -> Int
    fails OverBudget | Overflow {
  require 0 <= first < @orders.rules.item_count, 0 <= second < @orders.rules.item_count

  spec count = @completions_with(first, second)
  claim (fails OverBudget) == (@big_count_before(first, second, max_steps) fails)
  claim if not (fails OverBudget) { (fails Overflow) == (count > Int.max_value()) }
  claim if succeeds { result == count }

  exact.to_int(@big_count_before(first, second, max_steps))
}

pub fn Run.big_count_before(self, first: Int, second: Int, max_steps: Int = default_budget) -> Nat
    fails OverBudget {
  require 0 <= first < @orders.rules.item_count, 0 <= second < @orders.rules.item_count
  claim if succeeds { result.value() == @completions_with(first, second) }
  claim if first == second or @done().has(first) or @done().has(second) { succeeds }
  claim if @orders.rules.is_forced(first, second) or @orders.rules.is_forced(second, first) {
    succeeds
  }

  proof settled_pair(self, first, second)
  if first == second or @trail.beginning.is_ahead(second, first) { return Nat.zero() }
  if @trail.beginning.is_ahead(first, second) { return @big_count() }
  if @orders.rules.is_forced(second, first) { return Nat.zero() }
  if @orders.rules.is_forced(first, second) { return @big_count() }
  var budget = Budget.new(max_steps)

  // Counting what's left is free, but can be slow, so a pair with no budget doesn't wait for it.
  budget.check_room(1)
  rest = @rest()
  proof pair_by_place(self, rest, first, second)
  pairs.count_before(rest, rest.places[first], rest.places[second], edit budget)
}

// Returns the share of the completions that put `first` before `second`, rounded to the nearest
// F64.
pub fn Run.chance_before(self, first: Int, second: Int, max_steps: Int = default_budget) -> F64
    fails OverBudget {
  require 0 <= first < @orders.rules.item_count, 0 <= second < @orders.rules.item_count
  claim fails == (@big_count_before(first, second, max_steps) fails)

  exact.to_chance(@big_count_before(first, second, max_steps), @big_count())
}

// Lists the completions one at a time, by index.
pub fn Run.iter(self) -> RunIter {
  claim identical(result.run, self) and result.index.value() == 0

  @iter_from(Nat.zero())
}

// Lists the completions from this index on.
pub fn Run.iter_from(self, take index: Nat) -> RunIter {
  claim identical(result.run, self) and result.index == index

  RunIter { run: self, rest: @rest(), index }
}

pub type RunIter { run: read Run, rest: Plan, index: Nat }
  claim @run.has_left(@rest)

pub RunIter is Iterator {
  fn next(edit self) -> List<Int>? {
    spec index = (old @index).value()
    claim identical(@run, old @run)
    claim (result is not none) == (index < @run.completions().size)
    claim @index.value() == index + Int(result is not none)
    claim if result is some(order) { @run.allows(order) and @run.index_of(order) == index }

    // This form shows that a caller's `for` loop ends.
    claim result is none or old @index.value() < @index.value() <= @run.completions().size

    if @index.compare(@run.big_count()) >= 0 { return none }
    order = @run.completion_at(@rest, @index)
    @index = @index.add(exact.of(1))
    order
  }
}
