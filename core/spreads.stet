// An item's *spread* in a part says, for each position, how many of the part's orders put it there.
part proofs/spreads

import big { Nat }
import ./budget { Budget }
import ./exact { values }
import ./parts { Choice, PartId, firsts_of, parts_in }
import ./plan { Plan }
import ./shuffles
import ./splitting { Place }
import ./theory/factorials { merge_count, merges_around }
import ./theory/independent { merged_term, merged_ways }
import ./theory/listing
import ./theory/partitions
import ./theory/shares { scales_to }
import ./theory/tallies { at_after, spread_of }
import ./walking

// What the budget is charged for working out and keeping a count, apart from its words.
const count_steps = 40

pub spec fn has_spread(
  plan: Plan,
  spreads: Map<PartId, List<Nat>>,
  id: PartId,
  place: Int,
) -> Bool {
  spreads.get(id) is some(spread)
    and values(spread) == spread_of(plan.links, plan.members(id), place)
}

// Returns the item's spread in each of `parts`, and in the parts inside them.
internal fn of_item(
  plan: Plan,
  place: Place,
  parts: [PartId],
  edit budget: Budget,
) -> Map<PartId, List<Nat>> {
  proved require every id in parts { plan.has_all(id, [place]) }
  claim if succeeds {
    every id in parts { has_spread(plan, result, id, place) }
  }

  var spreads = Map<PartId, List<Nat>>()
  ids = walking.parts_with(plan, [place], parts, edit budget)
  for at, id in ids {
    invariant every i in 0..at { has_spread(plan, spreads, ids[i], place) }

    budget.spend(id.size * (count_steps + 8 * plan.part(id).count.limbs.size))
    spreads[id] = spread_in(plan, id, place, spreads, edit budget)
  }

  spreads
}

fn spread_in(
  plan: Plan,
  id: PartId,
  place: Place,
  known: Map<PartId, List<Nat>>,
  edit budget: Budget,
) -> List<Nat> {
  spec members = plan.members(id)
  proved require plan.has_all(id, [place])
  proved require every inner in parts_in(plan.shape(id)) {
    not plan.has_all(inner, [place]) or has_spread(plan, known, inner, place)
  }

  claim if succeeds { values(result) == spread_of(plan.links, members, place) }

  proof plan.describe(id)
  match plan.part(id).shape {
    :single(_) => {
      proof listing.few_members(plan.links, members)
      [exact.of(1)]
    }
    :consecutive(parts) | :independent(parts) => {
      counts = spread_in_split(plan, id, parts, place, known, edit budget)
      proof tallies.spread_adds_up(plan.links, members, place)
      scaled_up(counts, plan.part(id).count, edit budget)
    }
    :tangled(choices) => spread_by_first(plan, id, choices, place, known, edit budget)
  }
}

// Returns the item's spread, but for the orders of the parts that it isn't in.
fn spread_in_split(
  plan: Plan,
  id: PartId,
  parts: [PartId],
  place: Place,
  known: Map<PartId, List<Nat>>,
  edit budget: Budget,
) -> List<Nat> {
  spec members = plan.members(id)
  proved require plan.has_all(id, [place]) and plan.is_split(id, parts)
  proved require every inner in parts {
    not plan.has_all(inner, [place]) or has_spread(plan, known, inner, place)
  }

  claim if succeeds {
    scales_to(values(result), spread_of(plan.links, members, place))
  }

  proof plan.describe(id)
  proof plan.describe_split(id, parts)
  at = plan.holder(parts, place)
  proof part_fits(plan.inner(parts), parts, at)
  inner = known[parts[at]]
  if plan.part(id).shape is :independent(_) {
    counts = merge(inner, id.size - inner.size, counts_own: true, edit budget)
    proof shares.independent_spread(
      plan.links,
      members,
      plan.inner(parts),
      at,
      place,
      values(counts),
    )
    return counts
  }

  counts = padded(inner, item_count(parts[..at]), id.size)
  proof shares.consecutive_spread(plan.links, plan.inner(parts), at, place, values(counts))
  counts
}

fn item_count(parts: [PartId]) -> Size {
  proved require parts.sum(id => Int(id.size)) <= 1 << 30
  claim result == parts.sum(id => Int(id.size))

  parts.sum(id => Int(id.size))
}

// Returns a spread of this size that has `inner` at the offset, and 0 elsewhere.
fn padded(inner: [Nat], offset: Size, size: Size) -> List<Nat> {
  proved require offset + inner.size <= size
  claim result.size == size
  claim every at, ways in result { ways.value() == (values(inner).get(at - offset) else 0) }

  var spread = List.filled(size, Nat.zero())
  for position, ways in inner { spread[offset + position] = ways }

  spread
}

fn spread_by_first(
  plan: Plan,
  id: PartId,
  choices: [Choice],
  place: Place,
  known: Map<PartId, List<Nat>>,
  edit budget: Budget,
) -> List<Nat> {
  spec members = plan.members(id)
  proved require plan.has_all(id, [place]) and plan.shape(id) is :tangled(all) and all == choices
  proved require every choice in choices {
    not plan.has_all(choice.rest, [place]) or has_spread(plan, known, choice.rest, place)
  }

  claim if succeeds { values(result) == spread_of(plan.links, members, place) }

  spec firsts = firsts_of(choices)
  proof plan.describe_choices(id, choices)
  var spread = List.filled(id.size, Nat.zero())
  for done, choice in choices {
    invariant spread.size == id.size and every at, ways in spread {
      ways.value() == firsts[..done].sum(first => at_after(plan.links, members, first, place, at))
    }

    spec rest = plan.members(choice.rest)
    spec before = values(spread)
    if choice.first == place {
      spread[0] = spread[0].add(plan.part(choice.rest).count)
    } else {
      budget.spend(id.size * (4 + plan.part(id).count.limbs.size))
      proof tallies.nowhere_else(plan.links, rest, place, -1)
      add_to(edit spread[1..], known[choice.rest])
    }

    prove every at, ways in spread {
      ways.value() == before[at] + at_after(plan.links, members, choice.first, place, at)
    }
  }

  prove every at, ways in spread {
    ways.value() == tallies.ways_at(plan.links, members, place, at)
  } by {
    tallies.at_by_first(plan.links, members, firsts, place, at)
  }

  spread
}

inline fn add_to(edit totals: [Nat], more: [Nat]) {
  proved require totals.size == more.size
  claim every at, total in totals { total.value() == (old totals)[at].value() + more[at].value() }

  for done, ways in more {
    if not ways.is_zero() { totals[done] = totals[done].add(ways) }
  }
}

// Multiplies in the orders of the other parts, which don't move the item.
fn scaled_up(take counts: List<Nat>, count: Nat, edit budget: Budget) -> List<Nat> {
  spec given = values(old counts)
  proved require given.sum() > 0 and count.value() % given.sum() == 0
  claim if succeeds {
    result.size == given.size
      and every at, ways in result { ways.value() == given[at] * (count.value() / given.sum()) }
  }

  var spread = counts, total = Nat.zero()
  for at, ways in spread {
    invariant total.value() == given[..at].sum()

    total = total.add(ways)
  }

  factor = exact.divide(count, total)
  for done in 0..spread.size {
    invariant spread.size == given.size and every at, ways in spread {
      ways.value() == if at < done { given[at] * factor.value() } else { given[at] }
    }

    budget.spend(spread[done].limbs.size * factor.limbs.size)
    spread[done] = spread[done].mul(factor)
  }

  spread
}

// Shuffles a part's orders with a row of other items. For each number of items that can come before
// the item, it returns the ways for just that many to. That's all items, or else only the others.
internal fn merge(spread: [Nat], others: Size, counts_own: Bool, edit budget: Budget) -> List<Nat> {
  spec given = values(spread)
  proved require spread.size >= 1 and spread.size + others <= 1 << 30
  claim if succeeds {
    result.size == others + (if counts_own { spread.size } else { 1 })
      and every total, ways in result {
        ways.value() == merged_ways(given, others, counts_own, total)
      }
  }

  var totals = List.filled(others + if counts_own { spread.size } else { 1 }, Nat.zero())

  // The shuffles in which all of the others come after the item, at its current position.
  budget.spend(shuffles.work([spread.size - 1, others]))
  var all_after = shuffles.count([spread.size - 1, others])
  proof factorials.two_rows(spread.size - 1, others)

  // `of_item` charges for keeping a spread. These totals aren't one, and each can be as long as the
  // count of both parts together.
  if not counts_own {
    widest = spread.map(ways => ways.limbs.size).max() else never
    budget.check_room(totals.size * 8 * (widest + all_after.limbs.size))
  }

  for position, own_ways in spread {
    invariant position == spread.size
      or all_after.value() == merge_count(spread.size - 1 - position, others)
    invariant totals.size == others + if counts_own { spread.size } else { 1 }
    invariant every total, ways in totals {
      ways.value()
        == range_list(0, position).sum(own => merged_term(given, others, counts_own, total, own))
    }

    later = spread.size - 1 - position
    budget.spend((2 + own_ways.limbs.size) * all_after.limbs.size)
    spec before = values(totals)
    if not own_ways.is_zero() {
      start = if counts_own { position } else { 0 }
      add_merges(
        edit totals[start..start + others + 1],
        own_ways,
        all_after,
        position,
        later,
        edit budget,
      )
    }

    prove every total, ways in totals {
      ways.value() == before[total] + merged_term(given, others, counts_own, total, position)
    }

    if later > 0 {
      proof factorials.one_fewer(later, others)
      all_after = exact.scale(all_after, later, later + others)
    }
  }

  totals
}

// The item has `earlier` and `later` items beside it in its own part. For each number of the others
// that can come before it, this adds the ways for just that many to.
inline fn add_merges(
  edit totals: [Nat],
  own_ways: Nat,
  all_after: Nat,
  earlier: Size,
  later: Size,
  edit budget: Budget,
) {
  spec own = own_ways.value()
  proved require totals.size >= 1 and earlier + later + totals.size <= 1 << 30
  proved require all_after.value() == merge_count(later, totals.size - 1)
  claim if succeeds {
    every at, total in totals {
      total.value()
        == (old totals)[at].value() + own * merges_around(earlier, later, totals.size - 1, at)
    }
  }

  others = totals.size - 1
  var ways = own_ways.mul(all_after)
  for before in 0..others + 1 {
    invariant before > others or ways.value() == own * merges_around(earlier, later, others, before)

    budget.spend(count_steps + 2 * ways.limbs.size)
    totals[before] = totals[before].add(ways)

    // One more of the others joins the items before it, and leaves those after it.
    after = others - before
    if after > 0 {
      proof factorials.one_moves_ahead(own, earlier, later, before, after)
      ways = exact.scale(exact.scale(ways, earlier + before + 1, before + 1), after, later + after)
    }
  }
}
