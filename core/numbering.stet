// Turns an index into an order, and back. indexes.stet says which order has which index.
part proofs/numbering

import big { Nat }
import ./exact
import ./indexes { are_rows_of, base_of, count_of, digits, index_in, is_order_of, order_at }
import ./parts { Choice, PartId, firsts_of, load_of, sizes_of }
import ./place_sets
import ./plan { Plan }
import ./shuffles
import ./splitting { Place }
import ./theory/dealing { is_shuffle }
import ./theory/grouping { is_grouped, rows_of, shuffle_of, slot_of }
import ./theory/lists { position }
import ./theory/partitions
import ./theory/renaming { renamed }
import ./theory/factorials

// Splitting a part takes one pass. Taking an item off a part takes one in `nth`, and two in `rank`.
fn max_passes(item_count: Size) -> Int { 2 * item_count + 1 }

// A part whose items haven't been placed. It has the positions at `start` in a list of positions.
data Unplaced { id: PartId, start: Size, index: Nat }

internal fn nth(plan: Plan, index: Nat) -> List<Int> {
  proved require index.value() < plan.count(plan.whole)
  claim result == renamed(order_at(plan, index.value()), plan.items)

  // The proof knows the answer, and follows the place that's due at each of `positions`.
  spec wanted = order_at(plan, index.value())
  spec var places = wanted
  spec var done = 0
  proof indexes.every_index_is_used(plan, index.value())
  proof is_all_places(plan, wanted)

  var order = List.filled(plan.whole.size, -1), positions = List.filled_by(order.size, at => at)
  var todo: List<Unplaced> = [Unplaced { id: plan.whole, start: 0, index }]
  prove every at in 0..order.size { positions[at] == at }
  for pass in 0..max_passes(order.size) {
    invariant order.size == wanted.size and are_due(wanted, positions, places)
    invariant 0 <= done <= places.size and are_unplaced(plan, todo, done, places)
    invariant every at, item in order {
      item == plan.items[wanted[at]] or positions[done..].has(at)
    }

    invariant pass + todo.sum(each => load_of(each.id)) <= max_passes(order.size)

    next = todo.pop() else break
    (id, start) = (next.id, next.start)
    spec end = start + id.size
    spec own = places[start..end]
    var rest = next.index
    match plan.part(id).shape {
      :single(place) => {
        proof indexes.in_single(plan, id, own)
        order[positions[start]] = plan.items[place]
        spec done += 1
      }
      :consecutive(parts) => {
        proof indexes.in_consecutive(plan, id, parts, own)
        proof indexes.digits_are_in_range(plan, id.size, parts, own)
        share_index(plan, parts, start, id.size, proof_only(places), edit rest, edit todo)
      }
      :independent(parts) => {
        spec rows = rows_of(plan.inner(parts), own)
        spec ungrouped = places
        spec places = places[..start] + rows + places[end..]
        proof indexes.in_independent(plan, id, parts, own)
        proof indexes.shuffle_is_top_digit(plan, id, parts, own)
        prove places[start..end] == rows and places[end..] == ungrouped[end..]
        prove every place in places { 0 <= place < plan.items.size }
        proof unplaced_are_kept(plan, todo, end, ungrouped, places)
        share_index(plan, parts, start, id.size, proof_only(places), edit rest, edit todo)

        sizes = sizes_of(parts)
        spec piles = shuffle_of(plan.inner(parts), own)
        prove sizes == partitions.sizes_of(plan.inner(parts))
        proof dealing.index_is_in_range(sizes, piles)
        shuffle = shuffles.nth(sizes, shuffles.count(sizes), rest)
        proof dealing.indexes_differ(sizes, shuffle, piles)
        spec unmoved = positions
        group_by_pile(edit positions[start..start + shuffle.size], sizes, shuffle)
        proof stay_due(sizes, shuffle, start, wanted, unmoved, ungrouped, positions, places)
      }
      :tangled(choices) => {
        proof indexes.in_tangled(plan, id, choices, own)
        spec chosen = position(firsts_of(choices), own[0])
        proof indexes.index_is_in_range(plan, choices[chosen].rest, own[1..])
        choice = choose(plan, choices, proof_only(chosen), edit rest)
        order[positions[start]] = plan.items[choice.first]
        prove own[1..] == places[start + 1..end]
        todo.push(Unplaced { id: choice.rest, start: start + 1, index: rest })
        spec done += 1
      }
    }
  }

  order
}

// Returns the choice whose orders have this index, and leaves the index among those.
inline fn choose(plan: Plan, choices: [Choice], chosen: ProofOnly<Int>, edit index: Nat) -> Choice {
  proved require 0 <= chosen < choices.size and every choice in choices { plan.knows(choice.rest) }
  proved require 0
    <= index.value() - count_of(plan, choices[..chosen])
    < plan.count(choices[chosen].rest)
  claim result == choices[chosen]
  claim index.value() == (old index).value() - count_of(plan, choices[..chosen])

  for at, choice in choices {
    invariant at <= chosen and index.value() == (old index).value() - count_of(plan, choices[..at])

    proof if at < chosen { indexes.later_choices_come_later(plan, choices, at, chosen) }
    count = plan.part(choice.rest).count
    if index.compare(count) < 0 { return choice }
    index = exact.subtract(index, count)
  }

  never
}

// Gives each part its digit of the index, and leaves what's above those digits.
fn share_index(
  plan: Plan,
  parts: [PartId],
  start: Size,
  size: u32,
  places: ProofOnly<[Int]>,
  edit index: Nat,
  edit todo: List<Unplaced>,
) {
  spec base = base_of(plan, parts)
  proved require start + size <= places.size <= 1 << 30
  proved require are_rows_of(plan, size, parts, places[start..start + size])
  proved require are_unplaced(plan, todo, start + size, places)
  proved require base > 0
    and index.value() % base == digits(plan, size, parts, places[start..start + size])
  claim are_unplaced(plan, todo, start, places) and index.value() == (old index).value() / base
  claim todo.sum(each => load_of(each.id))
    == (old todo).sum(each => load_of(each.id)) + 2 * size - parts.size

  spec high = index.value() / base
  var end = start + size
  for at, id in reverse parts {
    invariant are_unplaced(plan, todo, end, places)
    invariant index.value()
      == high * base_of(plan, parts[..at]) + digits(plan, size, parts[..at], places[start..end])
    invariant todo.sum(each => load_of(each.id))
      == (old todo).sum(each => load_of(each.id)) + 2 * (start + size - end) - (parts.size - at)

    proof last_row(plan, size, parts, at, places, start, end)
    end -= id.size
    proof {
      above =
        high * base_of(plan, parts[..at]) + digits(plan, size, parts[..at], places[start..end])
      low = index_in(plan, id, places[end..end + id.size])
      indexes.two_digits(above, low, plan.count(id), 0)
    }

    digit = if id.size == 1 { Nat.zero() } else { exact.pop_digit(edit index, plan.part(id).count) }
    todo.push(Unplaced { id, start: end, index: digit })
  }
}

// What's still to be done to an index. It's built from its highest digit down, so that a waiting
// part needn't keep the weight of its digit, which can be as long as the whole index.
type Unranked =
  | digit(PartId, Size)  // Append the index of this part, whose places start at this position.
  | offset(Nat)          // Add this.

// Undoes `nth`.
internal fn rank(plan: Plan, order: [Int]) -> Nat {
  spec given = renamed(order, plan.places)
  proved require is_order_of(plan, plan.whole, given)
  claim result.value() == index_in(plan, plan.whole, given)

  proof is_all_places(plan, given)
  var places = order.map(item => Int(plan.places[item])), index = Nat.zero()
  var pile_of = List<u32>.filled(plan.items.size, 0), members = List<Place>()
  var todo: List<Unranked> = [:digit(plan.whole, 0)]
  prove places == given
  for pass in 0..max_passes(order.size) {
    invariant places.size == order.size and pile_of.size == plan.items.size
    invariant are_unranked(plan, todo, 0, places)
    invariant final_index(plan, todo, places, index.value()) == index_in(plan, plan.whole, given)
    invariant pass + todo.sum(each => passes_for(each)) <= max_passes(order.size)

    next = todo.pop() else break
    (id, start) = match next {
      :digit(part, at) => (part, at)
      :offset(offset) => {
        index = index.add(offset)
        continue
      }
    }

    end = start + id.size
    spec own = places[start..end]
    prove final_index(plan, todo, places, index.value() * plan.count(id) + index_in(plan, id, own))
      == index_in(plan, plan.whole, given)

    match plan.part(id).shape {
      :single(_) => {
        proof indexes.in_single(plan, id, own)
      }
      :consecutive(parts) => {
        proof indexes.in_consecutive(plan, id, parts, own)
        push_digits(plan, parts, start, id.size, proof_only(places), proof_only(index), edit todo)
      }
      :independent(parts) => {
        proof indexes.in_independent(plan, id, parts, own)
        shuffle = find_shuffle(plan, id, parts, places[start..end], edit pile_of, edit members)
        sizes = sizes_of(parts)
        prove sizes == partitions.sizes_of(plan.inner(parts))
        ways = shuffles.count(sizes)
        spec high = index.value()
        index = index.mul(ways).add(shuffles.rank(sizes, ways, shuffle))
        prove index.value()
          == high * factorials.shuffle_count(sizes) + dealing.index_of(sizes, shuffle)

        spec ungrouped = places
        group_by_pile(edit places[start..end], sizes, shuffle)
        proof grouping.grouped_one_way(
          sizes,
          shuffle,
          own,
          places[start..end],
          rows_of(plan.inner(parts), own),
        )
        prove places[start..end] == rows_of(plan.inner(parts), own)
        spec appended =
          index.value() * base_of(plan, parts) + digits(plan, id.size, parts, places[start..end])
        prove appended == high * plan.count(id) + index_in(plan, id, own)
        prove final_index(plan, todo, ungrouped, appended) == index_in(plan, plan.whole, given)
        proof unranked_are_kept(plan, todo, end, ungrouped, places, appended)
        push_digits(plan, parts, start, id.size, proof_only(places), proof_only(index), edit todo)
      }
      :tangled(choices) => {
        proof indexes.in_tangled(plan, id, choices, own)
        chosen = choices.find_where(choice => choice.first == places[start]) else never
        prove chosen == position(firsts_of(choices), own[0]) and own[1..] == places[start + 1..end]

        // The rest's index isn't a digit of this part's, so it's worked out alone and then added.
        offset = index.mul(plan.part(id).count).add(total_count(plan, choices[..chosen]))
        prove offset.value() + index_in(plan, choices[chosen].rest, own[1..])
          == index.value() * plan.count(id) + index_in(plan, id, own)
        todo.push(:offset(offset))
        todo.push(:digit(choices[chosen].rest, start + 1))
        index = Nat.zero()
      }
    }
  }

  index
}

inline fn total_count(plan: Plan, choices: [Choice]) -> Nat {
  proved require every choice in choices { plan.knows(choice.rest) }
  claim result.value() == count_of(plan, choices)

  var total = Nat.zero()
  for choice in choices { total = total.add(plan.part(choice.rest).count) }

  total
}

// Returns which of the parts each place in the order belongs to. The last two lists are scratch.
fn find_shuffle(
  plan: Plan,
  id: PartId,
  parts: [PartId],
  order: [Int],
  edit pile_of: [u32],
  edit members: List<Place>,
) -> List<u32> {
  proved require is_order_of(plan, id, order)
    and plan.shape(id) is :independent(ids)
    and ids == parts
  proved require pile_of.size == plan.items.size
  claim result == shuffle_of(plan.inner(parts), order)

  spec shuffle = shuffle_of(plan.inner(parts), order)
  proof indexes.in_independent(plan, id, parts, order)
  proof are_places(plan, id, order)
  for pile, part in parts {
    set = plan.part(part).set
    proof plan.describe(part)
    place_sets.unpack(set, edit members)
    proof place_sets.stands_for_one(set, members, plan.members(part))
    prove every at, place in order { (shuffle[at] == pile) == members.has(u32(place)) }
    for member in members {
      invariant every at, place in order { shuffle[at] >= pile or pile_of[place] == shuffle[at] }

      pile_of[member] = u32(pile)
    }
  }

  order.map(place => pile_of[place])
}

// Leaves the parts to be appended to the index, with the first on top.
fn push_digits(
  plan: Plan,
  parts: [PartId],
  start: Size,
  size: u32,
  places: ProofOnly<[Int]>,
  index: ProofOnly<Nat>,
  edit todo: List<Unranked>,
) {
  spec high = index.value()
  spec appended =
    high * base_of(plan, parts) + digits(plan, size, parts, places[start..start + size])
  proved require start + size <= places.size <= 1 << 30
  proved require are_rows_of(plan, size, parts, places[start..start + size])
  proved require are_unranked(plan, todo, start + size, places)
  claim are_unranked(plan, todo, start, places)
  claim final_index(plan, todo, places, high) == final_index(plan, old todo, places, appended)
  claim todo.sum(each => passes_for(each))
    <= (old todo).sum(each => passes_for(each)) + 2 * size - parts.size

  var end = start + size
  for at, id in reverse parts {
    invariant are_unranked(plan, todo, end, places)
    invariant final_index(
      plan,
      todo,
      places,
      high * base_of(plan, parts[..at]) + digits(plan, size, parts[..at], places[start..end]),
    ) == final_index(plan, old todo, places, appended)
    invariant todo.sum(each => passes_for(each))
      <= (old todo).sum(each => passes_for(each)) + 2 * (start + size - end) - (parts.size - at)

    proof last_row(plan, size, parts, at, places, start, end)
    end -= id.size
    if id.size > 1 { todo.push(:digit(id, end)) }
  }
}

// Moves the values that the shuffle gives to the first pile to the front, then those of the second,
// and so on. Each pile's values stay in order.
fn group_by_pile(edit values: [Int], sizes: [Size], shuffle: [u32]) {
  proved require is_shuffle(sizes, shuffle)
    and values.size == shuffle.size
    and sizes.size <= 1 << 30
  claim is_grouped(sizes, shuffle, old values, values)

  proof grouping.slots_are_all_used(sizes, shuffle)
  var ends = List<Int>(), total = 0
  for pile, size in sizes {
    invariant total == sizes[..pile].sum() and ends.size == pile

    ends.push(total)
    total += size
  }

  for at, value in copy values {
    invariant every pile, end in ends {
      end == sizes[..pile].sum() + shuffle[..at].count_of(u32.wrap(pile))
    }

    // No two values have the same slot, so those that have moved stay put.
    invariant every done in 0..at { values[slot_of(sizes, shuffle, done)] == (old values)[done] }

    prove ends[shuffle[at]] == slot_of(sizes, shuffle, at)
    values[ends[shuffle[at]]] = value
    ends[shuffle[at]] += 1
  }
}
