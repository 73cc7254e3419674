// What the lists of parts that `nth` and `rank` have yet to work on stand for.
part of numbering

// A bound on the passes that a part can still take, which is why `max_passes` is enough.
spec fn load_of(id: PartId) -> Int { max(2 * id.size - 1, 1) }

proof fn are_places(plan: Plan, id: PartId, order: [Int]) {
  require is_order_of(plan, id, order)
  claim every place in order { 0 <= place < plan.items.size }

  plan.describe(id)
  unfold is_order_of(plan, id, order)
}

proof fn is_all_places(plan: Plan, order: [Int]) {
  require is_order_of(plan, plan.whole, order)
  claim order.size == plan.items.size and every place in order { 0 <= place < plan.items.size }

  plan.describe(plan.whole)
  are_places(plan, plan.whole, order)
}

// From the top of the stack down, the parts take up all of `places` from `start` on, and each has
// the index of its own stretch.
spec fn are_unplaced(plan: Plan, todo: [Unplaced], start: Int, places: [Int]) -> Bool {
  next = todo.last() else return start == places.size
  end = next.start + next.id.size
  next.start == start
    and end <= places.size
    and is_order_of(plan, next.id, places[start..end])
    and next.index.value() == index_in(plan, next.id, places[start..end])
    and are_unplaced(plan, todo[..todo.size - 1], end, places)
}

proof fn unplaced_are_kept(plan: Plan, todo: [Unplaced], start: Int, before: [Int], places: [Int]) {
  require are_unplaced(plan, todo, start, before)
  require 0 <= start <= places.size == before.size, places[start..] == before[start..]
  claim are_unplaced(plan, todo, start, places)
  decreases todo.size

  if todo.last() is some(next) {
    end = start + next.id.size
    prove places[start..end] == before[start..end] and places[end..] == before[end..]
    unplaced_are_kept(plan, todo[..todo.size - 1], end, before, places)
  }
}

// Each of `places` is what the wanted order has at the matching position.
spec fn are_due(wanted: [Int], positions: [Int], places: [Int]) -> Bool {
  positions.size == places.size == wanted.size
    and every i, at in positions { 0 <= at < wanted.size and places[i] == wanted[at] }
}

// The same stretch of both lists is grouped by the same shuffle, and nothing else moves.
proof fn stay_due(
  sizes: [Int],
  shuffle: [Int],
  start: Int,
  wanted: [Int],
  unmoved: [Int],
  ungrouped: [Int],
  positions: [Int],
  places: [Int],
) {
  spec end = start + shuffle.size

  require is_shuffle(sizes, shuffle), are_due(wanted, unmoved, ungrouped)
  require 0 <= start, end <= wanted.size, positions.size == places.size == wanted.size
  require is_grouped(sizes, shuffle, unmoved[start..end], positions[start..end])
  require is_grouped(sizes, shuffle, ungrouped[start..end], places[start..end])
  require every i in 0..wanted.size {
    start <= i < end or (positions[i] == unmoved[i] and places[i] == ungrouped[i])
  }

  claim are_due(wanted, positions, places)
  claim every at in unmoved[start..] { positions[start..].has(at) }

  grouping.slots_are_all_used(sizes, shuffle)
  prove every at in 0..shuffle.size {
    positions[start + slot_of(sizes, shuffle, at)] == unmoved[start + at]
      and places[start + slot_of(sizes, shuffle, at)] == ungrouped[start + at]
  }

  prove every slot in 0..shuffle.size {
    0 <= positions[start + slot] < wanted.size
      and places[start + slot] == wanted[positions[start + slot]]
  }

  prove every i in start..end { positions[start..].has(unmoved[i]) } by {
    prove positions[start..][slot_of(sizes, shuffle, i - start)] == unmoved[i]
  }
}

// Takes the last row off the rows of the parts up to `at`.
proof fn last_row(
  plan: Plan,
  size: u32,
  parts: [PartId],
  at: Int,
  places: [Int],
  start: Int,
  end: Int,
) {
  require 0 <= at < parts.size, 0 <= start <= end <= places.size
  require are_rows_of(plan, size, parts[..at + 1], places[start..end])

  spec id = parts[at]
  spec cut = end - id.size
  claim start <= cut < end and are_rows_of(plan, size, parts[..at], places[start..cut])
  claim is_order_of(plan, id, places[cut..end])
  claim 0 <= index_in(plan, id, places[cut..end]) < plan.count(id)
  claim 0 <= digits(plan, size, parts[..at], places[start..cut]) < base_of(plan, parts[..at])
  claim if id.size == 1 { plan.count(id) == 1 }
  claim base_of(plan, parts[..at + 1]) == base_of(plan, parts[..at]) * plan.count(id)
  claim digits(plan, size, parts[..at + 1], places[start..end])
    == digits(plan, size, parts[..at], places[start..cut]) * plan.count(id)
      + index_in(plan, id, places[cut..end])

  prove parts[..at + 1][..at] == parts[..at]
  prove places[start..end][..cut - start] == places[start..cut]
  prove places[start..end][cut - start..] == places[cut..end]
  indexes.index_is_in_range(plan, id, places[cut..end])
  indexes.digits_are_in_range(plan, size, parts[..at], places[start..cut])
  if id.size == 1 { indexes.in_single(plan, id, places[cut..end]) }
}

// From the top of the stack down, each part has a later stretch of `places`, in a valid order.
spec fn are_unranked(plan: Plan, todo: [Unranked], start: Int, places: [Int]) -> Bool {
  next = todo.last() else return true
  end = next.start + next.id.size
  next.start >= start
    and end <= places.size
    and is_order_of(plan, next.id, places[next.start..end])
    and are_unranked(plan, todo[..todo.size - 1], end, places)
}

// What the parts have yet to add to the index.
spec fn still_owed(plan: Plan, todo: [Unranked], places: [Int]) -> Int {
  next = todo.last() else return 0
  end = next.start + next.id.size
  if end > places.size { return 0 }
  still_owed(plan, todo[..todo.size - 1], places)
    + next.weight.value() * index_in(plan, next.id, places[next.start..end])
}

proof fn unranked_are_kept(plan: Plan, todo: [Unranked], start: Int, before: [Int], places: [Int]) {
  require are_unranked(plan, todo, start, before)
  require 0 <= start <= places.size == before.size, places[start..] == before[start..]
  claim are_unranked(plan, todo, start, places)
  claim still_owed(plan, todo, places) == still_owed(plan, todo, before)
  decreases todo.size

  if todo.last() is some(next) {
    end = next.start + next.id.size
    prove places[next.start..end] == before[next.start..end] and places[end..] == before[end..]
    unranked_are_kept(plan, todo[..todo.size - 1], end, before, places)
  }
}
