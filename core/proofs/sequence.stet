// Why what's left of a part numbers its orders in the sequence that the part itself does.
part of progress

// Of the part's orders that begin with its done items, any two compare as what's left of them do.
pub spec fn keeps_sequence(plan: Plan, id: PartId, done: [Int], rest: Plan, left: PartId) -> Bool {
  opaque

  all = listing.orders(plan.links, plan.members(id))
  every a in all {
    every b in all {
      not follows(done, plan.members(id), a)
        or not follows(done, plan.members(id), b)
        or compare_alike(plan, id, done, rest, left, a, b)
    }
  }
}

pub spec fn compare_alike(
  plan: Plan,
  id: PartId,
  done: [Int],
  rest: Plan,
  left: PartId,
  a: [Int],
  b: [Int],
) -> Bool {
  agree(
    index_in(plan, id, a),
    index_in(plan, id, b),
    index_in(rest, left, apart_from(a, done)),
    index_in(rest, left, apart_from(b, done)),
  )
}

pub spec fn is_completion(plan: Plan, id: PartId, done: [Int], order: [Int]) -> Bool {
  is_order_of(plan, id, order) and follows(done, plan.members(id), order)
}

pub proof fn listed_is_order(plan: Plan, id: PartId, order: [Int]) {
  require plan.knows(id)
  claim listing.orders(plan.links, plan.members(id)).has(order) == is_order_of(plan, id, order)
  claim is_order_of(plan, id, order) == listing.is_order(plan.links, plan.members(id), order)

  listing.listed_if_valid(plan.links, plan.members(id), order)
  listing.all_valid(plan.links, plan.members(id))
}

pub proof fn sequence_of(
  plan: Plan,
  id: PartId,
  done: [Int],
  rest: Plan,
  left: PartId,
  a: [Int],
  b: [Int],
) {
  require keeps_sequence(plan, id, done, rest, left)
  require is_completion(plan, id, done, a), is_completion(plan, id, done, b)
  claim compare_alike(plan, id, done, rest, left, a, b)

  listed_is_order(plan, id, a)
  listed_is_order(plan, id, b)
}

proof fn rest_is_valid(
  plan: Plan,
  id: PartId,
  done: [Int],
  rest: Plan,
  left: PartId,
  order: [Int],
) {
  require rest.links == plan.links, is_order_of(plan, id, order)
  require rest.knows(left), rest.members(left) == apart_from(plan.members(id), done)
  claim is_order_of(rest, left, apart_from(order, done))

  listed_is_order(plan, id, order)
  prove lists.same_members(apart_from(order, done), rest.members(left))
  listed_is_order(rest, left, apart_from(order, done))
}

proof fn rest_is_kept(plan: Plan, id: PartId, done: [Int], before: Plan, rest: Plan, left: PartId) {
  require is_rest(plan, id, done, before, left), rest.builds_on(before)
  claim is_rest(plan, id, done, rest, left)

  all = listing.orders(plan.links, plan.members(id))
  prove every order in all {
    index_in(rest, left, apart_from(order, done)) == index_in(before, left, apart_from(order, done))
  } by {
    indexes.index_is_kept(before, rest, left, apart_from(order, done))
  }

  unfold keeps_sequence(plan, id, done, before, left)
}

proof fn untouched_sequence(plan: Plan, id: PartId, done: [Int], rest: Plan) {
  require rest.builds_on(plan),
    plan.knows(id),
    every place in plan.members(id) { not done.has(place) }
  claim keeps_sequence(plan, id, done, rest, id)

  prove every order in listing.orders(plan.links, plan.members(id)) {
    index_in(rest, id, apart_from(order, done)) == index_in(plan, id, order)
  } by {
    listed_is_order(plan, id, order)
    prove apart_from(order, done) == order
    indexes.index_is_kept(plan, rest, id, order)
  }
}

// A finished part has just one order that begins with its done items.
proof fn finished_order(plan: Plan, id: PartId, done: [Int], order: [Int]) {
  require is_completion(plan, id, done, order), is_finished(plan, id, done)
  claim order == only(done, plan.members(id)) and apart_from(order, done).size == 0

  listed_is_order(plan, id, order)
  prove every place in order { done.has(place) }
}

proof fn finished_sequence(plan: Plan, id: PartId, done: [Int], rest: Plan, left: PartId) {
  require plan.knows(id), is_finished(plan, id, done)
  claim keeps_sequence(plan, id, done, rest, left)

  prove every order in listing.orders(plan.links, plan.members(id)) {
    not follows(done, plan.members(id), order) or order == only(done, plan.members(id))
  } by {
    listed_is_order(plan, id, order)
    if follows(done, plan.members(id), order) { finished_order(plan, id, done, order) }
  }
}

// The orders that begin alike are in one group, so their indexes have the same offset.
proof fn past_first(
  plan: Plan,
  id: PartId,
  child: PartId,
  done: [Int],
  choices: [Choice],
  order: [Int],
) {
  require is_completion(plan, id, done, order), leaves(plan, done, id, child)
  require plan.shape(id) is :tangled(all) and all == choices

  spec chosen = lists.position(firsts_of(choices), only(done, plan.members(id))[0])
  claim order.size > 0 and is_completion(plan, child, done, order[1..])
  claim apart_from(order[1..], done) == apart_from(order, done)
  claim index_in(plan, id, order)
    == indexes.count_of(plan, choices[..chosen]) + index_in(plan, child, order[1..])

  plan.describe(id)
  plan.describe_choices(id, choices)
  sequences.rest_follows(done, plan.members(id), order)
  prove lists.is_ascending(firsts_of(choices))
}

proof fn tangled_sequence(
  plan: Plan,
  id: PartId,
  child: PartId,
  done: [Int],
  rest: Plan,
  left: PartId,
) {
  require plan.knows(id),
    leaves(plan, done, id, child),
    keeps_sequence(plan, child, done, rest, left)
  claim keeps_sequence(plan, id, done, rest, left)

  all = listing.orders(plan.links, plan.members(id))
  if plan.shape(id) is :tangled(choices) {
    prove every a in all {
      every b in all {
        if follows(done, plan.members(id), a) and follows(done, plan.members(id), b) {
          compare_alike(plan, id, done, rest, left, a, b)
        }
      }
    } by {
      listed_is_order(plan, id, a)
      listed_is_order(plan, id, b)
      past_first(plan, id, child, done, choices, a)
      past_first(plan, id, child, done, choices, b)
      sequence_of(plan, child, done, rest, left, a[1..], b[1..])
    }
  }
}

// Each part's row is one of its completions.
spec fn has_rows(plan: Plan, parts: [PartId], done: [Int], order: [Int]) -> Bool {
  every id in parts {
    row = only(order, plan.members(id))
    is_completion(plan, id, done, row)
      and only(apart_from(order, done), apart_from(plan.members(id), done)) == apart_from(row, done)
  }
}

proof fn digits_agree(
  plan: Plan,
  parts: [PartId],
  done: [Int],
  rest: Plan,
  rests: [PartId],
  a: [Int],
  b: [Int],
) {
  require rest.links == plan.links, are_rests(plan, parts, done, rest, rests)
  require has_rows(plan, parts, done, a), has_rows(plan, parts, done, b)

  spec kept = kept_of(plan, parts, done, rests)
  spec digits = [row_digits(plan, parts, a), row_digits(plan, parts, b)]
  spec lefts = [
    row_digits(rest, kept, apart_from(a, done)),
    row_digits(rest, kept, apart_from(b, done)),
  ]
  claim agree(digits[0], digits[1], lefts[0], lefts[1])
  claim 0 <= digits[0] < base_of(plan, parts) and 0 <= digits[1] < base_of(plan, parts)
  claim 0 <= lefts[0] < base_of(rest, kept) and 0 <= lefts[1] < base_of(rest, kept)

  decreases parts.size

  if parts.last() is some(id) {
    end = parts.size - 1
    digits_agree(plan, parts[..end], done, rest, rests[..end], a, b)
    (one, other) = (only(a, plan.members(id)), only(b, plan.members(id)))
    last_digit(plan, parts, a, b)
    if is_finished(plan, id, done) {
      finished_order(plan, id, done, one)
      finished_order(plan, id, done, other)
    } else {
      sequence_of(plan, id, done, rest, rests[end], one, other)
      rest_is_valid(plan, id, done, rest, rests[end], one)
      rest_is_valid(plan, id, done, rest, rests[end], other)
      prove kept[..kept.size - 1] == kept_of(plan, parts[..end], done, rests[..end])
      last_digit(rest, kept, apart_from(a, done), apart_from(b, done))
    }
  }
}

// The last part's digit only decides between two orders if the earlier ones don't.
proof fn last_digit(plan: Plan, parts: [PartId], a: [Int], b: [Int]) {
  require parts.size > 0

  spec earlier = parts[..parts.size - 1]
  spec id = parts[parts.size - 1]
  spec one = only(a, plan.members(id))
  spec other = only(b, plan.members(id))

  require is_order_of(plan, id, one), is_order_of(plan, id, other)
  require 0 <= row_digits(plan, earlier, a) < base_of(plan, earlier)
  require 0 <= row_digits(plan, earlier, b) < base_of(plan, earlier)

  claim 0 <= row_digits(plan, parts, a) < base_of(plan, parts)
  claim 0 <= row_digits(plan, parts, b) < base_of(plan, parts)
  claim if row_digits(plan, earlier, a) == row_digits(plan, earlier, b) {
    agree(
      row_digits(plan, parts, a),
      row_digits(plan, parts, b),
      index_in(plan, id, one),
      index_in(plan, id, other),
    )
  } else {
    agree(
      row_digits(plan, parts, a),
      row_digits(plan, parts, b),
      row_digits(plan, earlier, a),
      row_digits(plan, earlier, b),
    )
  }

  // Both of the last digits are below their base.
  indexes.index_is_in_range(plan, id, one)
  indexes.index_is_in_range(plan, id, other)
}

// The part `left` is the only one of `kept`, or else splits into them.
spec fn is_made_of(rest: Plan, left: PartId, kept: [PartId], is_independent: Bool) -> Bool {
  if kept.size == 1 {
    left == kept[0]
  } else {
    rest.is_split(left, kept) and (rest.shape(left) is :independent(_)) == is_independent
  }
}

proof fn index_by_parts(
  plan: Plan,
  id: PartId,
  parts: [PartId],
  is_independent: Bool,
  order: [Int],
) {
  require is_made_of(plan, id, parts, is_independent), is_order_of(plan, id, order)

  spec inner = plan.inner(parts)
  claim index_in(plan, id, order) == indexes.split_index(plan, parts, is_independent, order)
  claim not is_independent
    or dealing.is_shuffle(partitions.sizes_of(inner), shuffle_of(inner, order))

  if parts.size == 1 {
    prove only(order, plan.members(id)) == order
    prove every pile in shuffle_of(inner, order) { pile == 0 }
    dealing.sorted_is_first(partitions.sizes_of(inner), shuffle_of(inner, order))
    prove row_digits(plan, parts[..0], order) == 0
  } else {
    indexes.in_split(plan, id, parts, order)
    if is_independent { indexes.in_independent(plan, id, parts, order) }
  }
}

proof fn rows_follow(plan: Plan, id: PartId, parts: [PartId], done: [Int], order: [Int]) {
  require plan.is_split(id, parts), is_completion(plan, id, done, order)
  claim has_rows(plan, parts, done, order)

  plan.describe_split(id, parts)
  indexes.in_split(plan, id, parts, order)
  prove every at, part in parts {
    row = only(order, plan.members(part))
    follows(done, plan.members(part), row)
      and only(apart_from(order, done), apart_from(plan.members(part), done))
        == apart_from(row, done)
  } by {
    prove plan.members(part) == plan.inner(parts)[at]
    sequences.row_follows(done, plan.members(id), plan.members(part), order)
  }
}

proof fn split_agrees(
  plan: Plan,
  id: PartId,
  parts: [PartId],
  done: [Int],
  rest: Plan,
  rests: [PartId],
  left: PartId,
  a: [Int],
  b: [Int],
) {
  spec kept = kept_of(plan, parts, done, rests)
  spec is_independent = plan.shape(id) is :independent(_)

  require plan.is_split(id, parts),
    rest.links == plan.links,
    are_rests(plan, parts, done, rest, rests)
  require rest.knows(left), rest.members(left) == apart_from(plan.members(id), done)
  require is_made_of(rest, left, kept, is_independent)
  require is_completion(plan, id, done, a), is_completion(plan, id, done, b)

  claim compare_alike(plan, id, done, rest, left, a, b)

  (c, d) = (apart_from(a, done), apart_from(b, done))

  // The rows of both orders are completions of their parts, so the lower digits agree.
  rows_follow(plan, id, parts, done, a)
  rows_follow(plan, id, parts, done, b)
  digits_agree(plan, parts, done, rest, rests, a, b)
  indexes.in_split(plan, id, parts, a)
  indexes.in_split(plan, id, parts, b)
  rest_is_valid(plan, id, done, rest, left, a)
  rest_is_valid(plan, id, done, rest, left, b)
  index_by_parts(rest, left, kept, is_independent, c)
  index_by_parts(rest, left, kept, is_independent, d)
  if is_independent {
    (inner, lefts) = (plan.inner(parts), rest.inner(kept))
    plan.describe_split(id, parts)
    kept_are_unfinished(plan, parts, done, rest, rests)
    indexes.in_independent(plan, id, parts, a)
    indexes.in_independent(plan, id, parts, b)
    sequences.shuffles_agree(plan.members(id), inner, done, a, b)
    sequences.by_digits(
      dealing.index_of(partitions.sizes_of(inner), shuffle_of(inner, a)),
      dealing.index_of(partitions.sizes_of(inner), shuffle_of(inner, b)),
      row_digits(plan, parts, a),
      row_digits(plan, parts, b),
      base_of(plan, parts),
    )
    sequences.by_digits(
      dealing.index_of(partitions.sizes_of(lefts), shuffle_of(lefts, c)),
      dealing.index_of(partitions.sizes_of(lefts), shuffle_of(lefts, d)),
      row_digits(rest, kept, c),
      row_digits(rest, kept, d),
      base_of(rest, kept),
    )
  }
}

// `rests` were found in the plan `before`, and `left` has been made of them since.
proof fn split_sequence(
  plan: Plan,
  id: PartId,
  parts: [PartId],
  done: [Int],
  before: Plan,
  rest: Plan,
  rests: [PartId],
  left: PartId,
) {
  require plan.is_split(id, parts), are_rests(plan, parts, done, before, rests)
  require rest.links == plan.links, rest.builds_on(before)
  require rest.knows(left), rest.members(left) == apart_from(plan.members(id), done)
  require is_made_of(
    rest,
    left,
    kept_of(plan, parts, done, rests),
    plan.shape(id) is :independent(_),
  )
  claim keeps_sequence(plan, id, done, rest, left)

  prove every at, part in parts {
    if not is_finished(plan, part, done) { is_rest(plan, part, done, rest, rests[at]) }
  } by {
    rest_is_kept(plan, part, done, before, rest, rests[at])
  }

  all = listing.orders(plan.links, plan.members(id))
  prove every a in all {
    every b in all {
      if follows(done, plan.members(id), a) and follows(done, plan.members(id), b) {
        compare_alike(plan, id, done, rest, left, a, b)
      }
    }
  } by {
    listed_is_order(plan, id, a)
    listed_is_order(plan, id, b)
    split_agrees(plan, id, parts, done, rest, rests, left, a, b)
  }
}
