// What the lists of parts that `nth` and `rank` have yet to work on stand for.
part of numbering

proof fn are_places(plan: Plan, id: PartId, order: [Int]) {
  require is_order_of(plan, id, order)
  claim every place in order { 0 <= place < plan.items.size }
}

proof fn is_all_places(plan: Plan, order: [Int]) {
  require is_order_of(plan, plan.whole, order)
  claim order.size == plan.whole.size <= 1 << 30
  claim every place in order { 0 <= place < plan.items.size }
}

// From the top of the stack down, the parts take up all of `places` from `start` on, and each has
// the index of its own stretch.
spec fn are_unplaced(plan: Plan, todo: [Unplaced], start: Int, places: [Int]) -> Bool {
  next = todo.last() else return start == places.size
  end = next.start + next.id.size
  next.start == start
    and end <= places.size
    and is_order_of(plan, next.id, places[start..end])
    and next.index.value() == index_in(plan, next.id, places[start..end])
    and are_unplaced(plan, todo[..todo.size - 1], end, places)
}

proof fn unplaced_are_kept(plan: Plan, todo: [Unplaced], start: Int, before: [Int], places: [Int]) {
  require are_unplaced(plan, todo, start, before)
  require 0 <= start <= places.size == before.size, places[start..] == before[start..]
  claim are_unplaced(plan, todo, start, places)
  decreases todo.size

  if todo.last() is some(next) {
    end = start + next.id.size
    unplaced_are_kept(plan, todo[..todo.size - 1], end, before, places)
  }
}

// Each of `places` is what the wanted order has at the matching position.
spec fn are_due(wanted: [Int], positions: [Int], places: [Int]) -> Bool {
  positions.size == places.size == wanted.size
    and every i, at in positions { 0 <= at < wanted.size and places[i] == wanted[at] }
}

// The same stretch of both lists is grouped by the same shuffle, and nothing else moves.
proof fn stay_due(
  sizes: [Int],
  shuffle: [Int],
  start: Int,
  wanted: [Int],
  unmoved: [Int],
  ungrouped: [Int],
  positions: [Int],
  places: [Int],
) {
  spec end = start + shuffle.size

  require is_shuffle(sizes, shuffle), are_due(wanted, unmoved, ungrouped)
  require 0 <= start, end <= wanted.size, positions.size == places.size == wanted.size
  require is_grouped(sizes, shuffle, unmoved[start..end], positions[start..end])
  require is_grouped(sizes, shuffle, ungrouped[start..end], places[start..end])
  require every i in 0..wanted.size {
    start <= i < end or (positions[i] == unmoved[i] and places[i] == ungrouped[i])
  }

  claim are_due(wanted, positions, places)
  claim every at in unmoved[start..] { positions[start..].has(at) }

  grouping.slots_are_all_used(sizes, shuffle)

  prove every slot in 0..shuffle.size {
    0 <= positions[start + slot] < wanted.size
      and places[start + slot] == wanted[positions[start + slot]]
  }
}

// Takes the last row off the rows of the parts up to `at`.
proof fn last_row(
  plan: Plan,
  size: u32,
  parts: [PartId],
  at: Int,
  places: [Int],
  start: Int,
  end: Int,
) {
  require 0 <= at < parts.size, 0 <= start <= end <= places.size
  require are_rows_of(plan, size, parts[..at + 1], places[start..end])

  spec id = parts[at]
  spec cut = end - id.size
  claim start <= cut < end and are_rows_of(plan, size, parts[..at], places[start..cut])
  claim is_order_of(plan, id, places[cut..end])
  claim 0 <= index_in(plan, id, places[cut..end]) < plan.count(id)
  claim 0 <= digits(plan, size, parts[..at], places[start..cut]) < base_of(plan, parts[..at])
  claim if id.size == 1 { plan.count(id) == 1 }
  claim base_of(plan, parts[..at + 1]) == base_of(plan, parts[..at]) * plan.count(id)
  claim digits(plan, size, parts[..at + 1], places[start..end])
    == digits(plan, size, parts[..at], places[start..cut]) * plan.count(id)
      + index_in(plan, id, places[cut..end])

  indexes.index_is_in_range(plan, id, places[cut..end])
  indexes.digits_are_in_range(plan, size, parts[..at], places[start..cut])
}

spec fn passes_for(step: Unranked) -> Int {
  claim result >= 1

  if step is :digit(id, _) { load_of(id) } else { 1 }
}

// From the top of the stack down, each part has a later stretch of `places`, in a valid order.
spec fn are_unranked(plan: Plan, todo: [Unranked], start: Int, places: [Int]) -> Bool {
  start <= next_start(todo, places.size) and are_stacked(plan, todo, places)
}

spec fn next_start(todo: [Unranked], place_count: Int) -> Int {
  next = todo.last() else return place_count
  if next is :digit(_, at) { at } else { next_start(todo[..todo.size - 1], place_count) }
}

spec fn are_stacked(plan: Plan, todo: [Unranked], places: [Int]) -> Bool {
  next = todo.last() else return true
  below = todo[..todo.size - 1]
  are_stacked(plan, below, places)
    and if next is :digit(id, at) {
      end = at + id.size
      end <= places.size
        and end <= next_start(below, places.size)
        and is_order_of(plan, id, places[at..end])
    } else {
      true
    }
}

// What `index` will be once everything on the stack has been done to it.
spec fn final_index(plan: Plan, todo: [Unranked], places: [Int], index: Int) -> Int {
  next = todo.last() else return index
  below = todo[..todo.size - 1]
  match next {
    :offset(offset) => final_index(plan, below, places, index + offset.value())
    :digit(id, at) => {
      if at + id.size > places.size { return 0 }
      digit = index_in(plan, id, places[at..at + id.size])
      final_index(plan, below, places, index * plan.count(id) + digit)
    }
  }
}

proof fn unranked_are_kept(
  plan: Plan,
  todo: [Unranked],
  start: Int,
  before: [Int],
  places: [Int],
  index: Int,
) {
  require are_unranked(plan, todo, start, before)
  require 0 <= start <= places.size == before.size, places[start..] == before[start..]
  claim are_unranked(plan, todo, start, places)
  claim final_index(plan, todo, places, index) == final_index(plan, todo, before, index)
  decreases todo.size

  if todo.last() is some(next) {
    below = todo[..todo.size - 1]
    match next {
      :offset(offset) =>
        unranked_are_kept(plan, below, start, before, places, index + offset.value())
      :digit(id, at) => {
        digit = index_in(plan, id, before[at..at + id.size])
        unranked_are_kept(plan, below, at + id.size, before, places, index * plan.count(id) + digit)
      }
    }
  }
}
