// What an order's index is, and why each index below the count belongs to just one valid order.
// The orders here are of places.
//
// A part's index is made from those of the parts in it:
// - Consecutive parts are the digits of a number, with the last part as the lowest.
// - So are independent parts, with their shuffle as one more digit, the highest.
// - A tangled part's orders are grouped by their first item.
import ./parts { Choice, PartId, count_by_shape, firsts_of, has_shape }
import ./plan { Plan }
import ./theory/dealing
import ./theory/factorials { product }
import ./theory/grouping { are_rows, rows_of, shuffle_of }
import ./theory/listing { is_order, orders }
import ./theory/lists { position }
import ./theory/merging { only }
import ./theory/partitions { counts_of, sizes_of }

pub spec fn index_in(plan: Plan, id: PartId, order: [Int]) -> Int {
  opaque

  decreases (id.size, 1, 0)

  match plan.shape(id) {
    :single(_) => 0
    :consecutive(parts) => digits(plan, id.size, parts, order)
    :independent(parts) => {
      inner = plan.inner(parts)
      dealing.index_of(sizes_of(inner), shuffle_of(inner, order)) * base_of(plan, parts)
        + digits(plan, id.size, parts, rows_of(inner, order))
    }
    :tangled(choices) => {
      first = order.first() else return 0
      chosen = position(firsts_of(choices), first)
      if chosen == choices.size or choices[chosen].rest.size >= id.size { return 0 }
      count_of(plan, choices[..chosen]) + index_in(plan, choices[chosen].rest, order[1..])
    }
  }
}

// The number whose digits are the indexes of the rows. Each part has fewer than `size` items.
pub spec fn digits(plan: Plan, size: u32, parts: [PartId], rows: [Int]) -> Int {
  decreases (size, 0, parts.size)

  last = parts.last() else return 0
  if last.size >= size or last.size > rows.size { return 0 }
  start = rows.size - last.size
  digits(plan, size, parts[..parts.size - 1], rows[..start]) * plan.count(last)
    + index_in(plan, last, rows[start..])
}

pub spec fn base_of(plan: Plan, parts: [PartId]) -> Int {
  last = parts.last() else return 1
  base_of(plan, parts[..parts.size - 1]) * plan.count(last)
}

pub spec fn count_of(plan: Plan, choices: [Choice]) -> Int {
  choices.sum(choice => plan.count(choice.rest))
}

pub spec fn is_order_of(plan: Plan, id: PartId, order: [Int]) -> Bool {
  opaque

  claim if result { plan.knows(id) and order.size == id.size }

  plan.knows(id) and order.size == id.size and is_order(plan.links, plan.members(id), order)
}

// `rows` is a valid order of each part in turn, and each part has some but not all of `size` items.
pub spec fn are_rows_of(plan: Plan, size: Int, parts: [PartId], rows: [Int]) -> Bool {
  claim if result {
    rows.size == parts.sum(id => Int(id.size)) and rows.size >= parts.size
  }

  last = parts.last() else return rows.size == 0
  start = rows.size - last.size
  0 < last.size < size
    and start >= 0
    and is_order_of(plan, last, rows[start..])
    and are_rows_of(plan, size, parts[..parts.size - 1], rows[..start])
}

proof fn rows_by_id(plan: Plan, size: Int, parts: [PartId], rows: [Int]) {
  require are_rows(plan.links, plan.inner(parts), rows)
  require every id in parts { plan.knows(id) and 0 < plan.members(id).size < size }
  claim are_rows_of(plan, size, parts, rows)
  claim base_of(plan, parts) == product(counts_of(plan.links, plan.inner(parts)))
  decreases parts.size

  if parts.last() is some(last) {
    earlier = parts[..parts.size - 1]
    plan.describe(last)
    prove plan.inner(parts)[..earlier.size] == plan.inner(earlier)
    rows_by_id(plan, size, earlier, rows[..rows.size - last.size])
  }
}

pub proof fn in_single(plan: Plan, id: PartId, order: [Int]) {
  require is_order_of(plan, id, order), id.size == 1 or plan.shape(id) is :single(_)
  claim plan.shape(id) is :single(place) and order.size == 1 and order[0] == place
  claim plan.count(id) == 1 and index_in(plan, id, order) == 0

  plan.describe(id)
  listing.few_members(plan.links, plan.members(id))
}

pub proof fn in_consecutive(plan: Plan, id: PartId, parts: [PartId], order: [Int]) {
  require is_order_of(plan, id, order), plan.shape(id) is :consecutive(ids) and ids == parts
  claim are_rows_of(plan, id.size, parts, order) and (parts.size >= 2 or id.size == 0)
  claim plan.count(id) == base_of(plan, parts)
  claim index_in(plan, id, order) == digits(plan, id.size, parts, order)

  count_by_shape(plan.links, plan.sets, plan.members(id), plan.shape(id))
  grouping.consecutive_rows(plan.links, plan.inner(parts), order)
  rows_by_id(plan, id.size, parts, order)
}

pub proof fn in_independent(plan: Plan, id: PartId, parts: [PartId], order: [Int]) {
  require is_order_of(plan, id, order), plan.shape(id) is :independent(ids) and ids == parts

  spec inner = plan.inner(parts)
  spec sizes = sizes_of(inner)
  spec shuffle = shuffle_of(inner, order)
  spec rows = rows_of(inner, order)
  claim are_rows_of(plan, id.size, parts, rows) and (parts.size >= 2 or id.size == 0)
  claim sizes == parts.map(each => Int(each.size))
  claim sizes.sum() == id.size and sizes.size <= id.size <= 1 << 30
  claim dealing.is_shuffle(sizes, shuffle) and grouping.is_grouped(sizes, shuffle, order, rows)
  claim plan.count(id) == factorials.shuffle_count(sizes) * base_of(plan, parts)
  claim index_in(plan, id, order)
    == dealing.index_of(sizes, shuffle) * base_of(plan, parts) + digits(plan, id.size, parts, rows)

  claim every each in parts { plan.knows(each) }
  claim every at, place in order {
    every pile, part in inner { (shuffle[at] == pile) == part.has(place) }
  }

  plan.describe(id)
  count_by_shape(plan.links, plan.sets, plan.members(id), plan.shape(id))
  grouping.independent_rows(plan.links, plan.members(id), inner, order)
  rows_by_id(plan, id.size, parts, rows)
}

pub proof fn in_tangled(plan: Plan, id: PartId, choices: [Choice], order: [Int]) {
  require is_order_of(plan, id, order), plan.shape(id) is :tangled(all) and all == choices

  spec chosen = position(firsts_of(choices), order.first() else 0)
  claim order.size >= 2 and chosen < choices.size and choices[chosen].first == order[0]
  claim is_order_of(plan, choices[chosen].rest, order[1..])
  claim every choice in choices { plan.knows(choice.rest) }
  claim plan.count(id) == count_of(plan, choices)
  claim index_in(plan, id, order)
    == count_of(plan, choices[..chosen]) + index_in(plan, choices[chosen].rest, order[1..])

  plan.describe(id)
  count_by_shape(plan.links, plan.sets, plan.members(id), plan.shape(id))
  unfold has_shape(plan.links, plan.sets, plan.members(id), plan.shape(id))
  unfold is_order_of(plan, id, order)
  listing.first_and_rest(plan.links, plan.members(id), order)
  lists.minus_is_distinct(plan.members(id), order[0])
  prove firsts_of(choices).has(order[0])
  unfold is_order_of(plan, choices[chosen].rest, order[1..])
  unfold index_in(plan, id, order)
}

// A number's highest digits and its lowest can be told from it.
pub proof fn two_digits(high: Int, low: Int, base: Int, high_base: Int) {
  require 0 <= low < base, 0 <= high
  claim (high * base + low) / base == high and (high * base + low) % base == low
  claim 0 <= high * base + low and (high * base + low < high_base * base) == (high < high_base)
}

pub proof fn later_choices_come_later(plan: Plan, choices: [Choice], at: Int, later: Int) {
  require 0 <= at < later <= choices.size
  claim 0 <= count_of(plan, choices[..at])
  claim count_of(plan, choices[..at]) + plan.count(choices[at].rest)
    <= count_of(plan, choices[..later])
}

pub proof fn index_is_in_range(plan: Plan, id: PartId, order: [Int]) {
  require is_order_of(plan, id, order)
  claim 0 <= index_in(plan, id, order) < plan.count(id)
  decreases (id.size, 1, 0)

  if plan.shape(id) is :consecutive(parts) {
    in_consecutive(plan, id, parts, order)
    digits_are_in_range(plan, id.size, parts, order)
  } else if plan.shape(id) is :independent(parts) {
    inner = plan.inner(parts)
    in_independent(plan, id, parts, order)

    // The lower digits are in range, and so is the shuffle above them.
    digits_are_in_range(plan, id.size, parts, rows_of(inner, order))
    dealing.index_is_in_range(sizes_of(inner), shuffle_of(inner, order))
  } else if plan.shape(id) is :tangled(choices) {
    in_tangled(plan, id, choices, order)
    chosen = position(firsts_of(choices), order[0])
    index_is_in_range(plan, choices[chosen].rest, order[1..])
  } else {
    in_single(plan, id, order)
  }
}

pub proof fn digits_are_in_range(plan: Plan, size: u32, parts: [PartId], rows: [Int]) {
  require are_rows_of(plan, size, parts, rows)
  claim 0 <= digits(plan, size, parts, rows) < base_of(plan, parts)
  decreases (size, 0, parts.size)

  if parts.last() is some(last) {
    earlier = parts[..parts.size - 1]
    start = rows.size - last.size
    digits_are_in_range(plan, size, earlier, rows[..start])
    index_is_in_range(plan, last, rows[start..])
  }
}

pub proof fn indexes_differ(plan: Plan, id: PartId, a: [Int], b: [Int]) {
  require is_order_of(plan, id, a), is_order_of(plan, id, b)
  require index_in(plan, id, a) == index_in(plan, id, b)
  claim a == b
  decreases (id.size, 1, 0)

  if plan.shape(id) is :consecutive(parts) {
    in_consecutive(plan, id, parts, a)
    in_consecutive(plan, id, parts, b)
    digits_differ(plan, id.size, parts, a, b)
  } else if plan.shape(id) is :independent(parts) {
    inner = plan.inner(parts)
    in_independent(plan, id, parts, a)
    in_independent(plan, id, parts, b)

    // Both indexes come apart in the same way, so the two have the same shuffle, and digits.
    shuffle_is_top_digit(plan, id, parts, a)
    shuffle_is_top_digit(plan, id, parts, b)
    digits_differ(plan, id.size, parts, rows_of(inner, a), rows_of(inner, b))
    dealing.indexes_differ(sizes_of(inner), shuffle_of(inner, a), shuffle_of(inner, b))
  } else if plan.shape(id) is :tangled(choices) {
    in_tangled(plan, id, choices, a)
    in_tangled(plan, id, choices, b)
    one = position(firsts_of(choices), a[0])
    other = position(firsts_of(choices), b[0])
    index_is_in_range(plan, choices[one].rest, a[1..])
    index_is_in_range(plan, choices[other].rest, b[1..])
    if one != other {
      later_choices_come_later(plan, choices, min(one, other), max(one, other))
    }

    indexes_differ(plan, choices[one].rest, a[1..], b[1..])
  } else {
    in_single(plan, id, a)
  }
}

pub proof fn shuffle_is_top_digit(plan: Plan, id: PartId, parts: [PartId], order: [Int]) {
  require is_order_of(plan, id, order), plan.shape(id) is :independent(ids) and ids == parts

  spec inner = plan.inner(parts)
  spec high = dealing.index_of(sizes_of(inner), shuffle_of(inner, order))
  spec low = digits(plan, id.size, parts, rows_of(inner, order))
  claim base_of(plan, parts) > 0
  claim index_in(plan, id, order) / base_of(plan, parts) == high
  claim index_in(plan, id, order) % base_of(plan, parts) == low

  in_independent(plan, id, parts, order)
  digits_are_in_range(plan, id.size, parts, rows_of(inner, order))
}

proof fn digits_differ(plan: Plan, size: u32, parts: [PartId], a: [Int], b: [Int]) {
  require are_rows_of(plan, size, parts, a), are_rows_of(plan, size, parts, b)
  require digits(plan, size, parts, a) == digits(plan, size, parts, b)
  claim a == b
  decreases (size, 0, parts.size)

  if parts.last() is some(last) {
    earlier = parts[..parts.size - 1]
    start = a.size - last.size
    index_is_in_range(plan, last, a[start..])
    index_is_in_range(plan, last, b[start..])
    digits_differ(plan, size, earlier, a[..start], b[..start])
    indexes_differ(plan, last, a[start..], b[start..])
  }
}

// The valid order of the whole graph that has this index.
pub spec fn order_at(plan: Plan, index: Int) -> [Int] {
  opaque

  all = orders(plan.links, plan.members(plan.whole))
  at = all.find_where(order => index_in(plan, plan.whole, order) == index) else return []
  all[at]
}

// There are as many indexes as valid orders, and no two orders share one, so each is used.
pub proof fn every_index_is_used(plan: Plan, index: Int) {
  require 0 <= index < plan.count(plan.whole)
  claim is_order_of(plan, plan.whole, order_at(plan, index))
  claim index_in(plan, plan.whole, order_at(plan, index)) == index

  all = orders(plan.links, plan.members(plan.whole))
  listing.all_valid(plan.links, plan.members(plan.whole))
  listing.none_repeated(plan.links, plan.members(plan.whole))
  prove every order in all {
    is_order_of(plan, plan.whole, order) and 0 <= index_in(plan, plan.whole, order) < all.size
  } by {
    index_is_in_range(plan, plan.whole, order)
  }

  prove every j in 0..all.size {
    every i in 0..j {
      index_in(plan, plan.whole, all[i]) != index_in(plan, plan.whole, all[j])
    }
  } by {
    indexes_differ(plan, plan.whole, all[i], all[j])
  }

  pigeonhole_in_range(all, order => index_in(plan, plan.whole, order), 0, all.size)
}

// An index is the number of orders that have a lower one.
pub proof fn counts_lower_indexes(plan: Plan, order: [Int]) {
  require is_order_of(plan, plan.whole, order)

  spec all = orders(plan.links, plan.members(plan.whole))
  spec index = index_in(plan, plan.whole, order)
  claim all.count(other => index_in(plan, plan.whole, other) < index) == index

  index_is_in_range(plan, plan.whole, order)
  listing.all_valid(plan.links, plan.members(plan.whole))
  listing.none_repeated(plan.links, plan.members(plan.whole))
  prove every other in all {
    is_order_of(plan, plan.whole, other) and 0 <= index_in(plan, plan.whole, other) < all.size
  }

  prove every j in 0..all.size {
    every i in 0..j {
      index_in(plan, plan.whole, all[i]) != index_in(plan, plan.whole, all[j])
    }
  } by {
    indexes_differ(plan, plan.whole, all[i], all[j])
  }

  lists.count_below(all.map(other => index_in(plan, plan.whole, other)), index)
}

// Adding parts to a plan doesn't change the indexes of those that it had.
pub proof fn index_is_kept(plan: Plan, larger: Plan, id: PartId, order: [Int]) {
  require larger.builds_on(plan), plan.knows(id)
  claim index_in(larger, id, order) == index_in(plan, id, order)
  decreases (id.size, 1, 0)

  plan.inner_parts_are_smaller(id)
  if plan.shape(id) is :consecutive(parts) {
    digits_are_kept(plan, larger, id.size, parts, order)
  } else if plan.shape(id) is :independent(parts) {
    prove larger.inner(parts) == plan.inner(parts)
    digits_are_kept(plan, larger, id.size, parts, rows_of(plan.inner(parts), order))
  } else if plan.shape(id) is :tangled(choices) and order.size > 0 {
    chosen = position(firsts_of(choices), order[0])
    plan.describe_choices(id, choices)
    if chosen < choices.size and choices[chosen].rest.size < id.size {
      index_is_kept(plan, larger, choices[chosen].rest, order[1..])
      prove count_of(larger, choices[..chosen]) == count_of(plan, choices[..chosen])
    }
  }
}

proof fn digits_are_kept(plan: Plan, larger: Plan, size: u32, parts: [PartId], rows: [Int]) {
  require larger.builds_on(plan), every id in parts { plan.knows(id) }
  claim digits(larger, size, parts, rows) == digits(plan, size, parts, rows)
  claim base_of(larger, parts) == base_of(plan, parts)
  decreases (size, 0, parts.size)

  if parts.last() is some(last) {
    start = max(rows.size - last.size, 0)
    digits_are_kept(plan, larger, size, parts[..parts.size - 1], rows[..start])
    if last.size < size { index_is_kept(plan, larger, last, rows[start..]) }
  }
}

// The index of an order of a split, with each part's row picked out of the order itself.
pub spec fn split_index(plan: Plan, parts: [PartId], is_independent: Bool, order: [Int]) -> Int {
  inner = plan.inner(parts)
  top = if is_independent { dealing.index_of(sizes_of(inner), shuffle_of(inner, order)) } else { 0 }
  top * base_of(plan, parts) + row_digits(plan, parts, order)
}

pub spec fn row_digits(plan: Plan, parts: [PartId], order: [Int]) -> Int {
  last = parts.last() else return 0
  row_digits(plan, parts[..parts.size - 1], order) * plan.count(last)
    + index_in(plan, last, only(order, plan.members(last)))
}

proof fn digits_of_rows(plan: Plan, size: u32, parts: [PartId], order: [Int]) {
  require every id in parts {
    id.size < size and only(order, plan.members(id)).size == id.size
  }

  claim digits(plan, size, parts, rows_of(plan.inner(parts), order))
    == row_digits(plan, parts, order)
  decreases parts.size

  if parts.last() is some(last) {
    earlier = parts[..parts.size - 1]
    digits_of_rows(plan, size, earlier, order)
  }
}

pub proof fn in_split(plan: Plan, id: PartId, parts: [PartId], order: [Int]) {
  require is_order_of(plan, id, order), plan.is_split(id, parts)
  claim index_in(plan, id, order)
    == split_index(plan, parts, plan.shape(id) is :independent(_), order)
  claim every part in parts { is_order_of(plan, part, only(order, plan.members(part))) }

  plan.describe_split(id, parts)
  plan.inner_parts_are_smaller(id)
  prove every at, part in parts { is_order_of(plan, part, only(order, plan.members(part))) } by {
    prove plan.members(part) == plan.inner(parts)[at]
    grouping.row_is_valid(plan.links, plan.members(id), plan.members(part), order)
  }

  digits_of_rows(plan, id.size, parts, order)
  if plan.shape(id) is :consecutive(_) {
    grouping.consecutive_rows_are_in_turn(plan.links, plan.inner(parts), order, [])
  }
}
