// Counts the orders that put one item before another, from the plan that counted them all. Adding
// an edge and counting again would be simpler, but that edge can tangle a graph that splits well.
part proofs/pairs

import big { Nat }
import ./budget { Budget, OverBudget }
import ./exact { Share, values }
import ./parts { Choice, PartId, firsts_of, has_shape }
import ./plan { Plan }
import ./splitting { Place }
import ./spreads { has_spread }
import ./theory/independent { ways_across, ways_ahead }
import ./theory/shares { is_same_share }
import ./theory/tallies { before_after, ways_before }
import ./walking

spec fn has_count(
  plan: Plan,
  counts: Map<PartId, Nat>,
  id: PartId,
  first: Int,
  second: Int,
) -> Bool {
  counts.get(id) is some(count)
    and count.value() == ways_before(plan.links, plan.members(id), first, second)
}

// The two items stay together until one goes first, or they fall into different parts.
internal fn count_before(plan: Plan, first: Place, second: Place, edit budget: Budget) -> Nat
    fails OverBudget {
  proved require first != second and plan.has_all(plan.whole, [first, second])
  claim if succeeds {
    result.value() == ways_before(plan.links, plan.members(plan.whole), first, second)
  }

  with_both = walking.parts_with(plan, [first, second], [plan.whole], edit budget)
  var with_first = List<PartId>(), with_second = List<PartId>()
  for at, id in with_both {
    invariant every each in with_first { plan.has_all(each, [first]) }
    invariant every each in with_second { plan.has_all(each, [second]) }
    invariant every i in 0..at {
      if parted_in(plan, with_both[i], first, second) is some((one, other)) {
        with_first.has(one) and with_second.has(other)
      }
    }

    :independent(parts) = plan.part(id).shape else continue
    proof plan.describe_split(id, parts)
    one = plan.holder(parts, first)
    other = plan.holder(parts, second)
    if one != other {
      with_first.push(parts[one])
      with_second.push(parts[other])
    }
  }

  first_spreads = spreads.of_item(plan, first, with_first, edit budget)
  second_spreads = spreads.of_item(plan, second, with_second, edit budget)

  var counts = Map<PartId, Nat>()
  for at, id in with_both {
    invariant every i in 0..at { has_count(plan, counts, with_both[i], first, second) }

    spec members = plan.members(id)
    proof plan.describe(id)
    part = plan.part(id)
    count = match part.shape {
      :single(_) => {
        proof unfold has_shape(plan.links, plan.sets, members, part.shape)
        never
      }
      :consecutive(parts) | :independent(parts) => {
        share = share_in(
          plan,
          id,
          parts,
          first,
          second,
          counts,
          first_spreads,
          second_spreads,
          edit budget,
        )

        // The other parts multiply the hits and the total alike.
        budget.spend(part.count.limbs.size * (8 + 2 * share.total.limbs.size))
        share.hits.mul(exact.divide(part.count, share.total))
      }
      :tangled(choices) => {
        budget.spend(part.count.limbs.size * (8 + choices.size))
        count_by_first(plan, id, choices, first, second, counts)
      }
    }

    prove count.value() == ways_before(plan.links, members, first, second)
    counts[id] = count
  }

  counts[plan.whole]
}

// Of the orders of the part or the two parts that hold the pair, returns the share that have
// `first` before `second`.
fn share_in(
  plan: Plan,
  id: PartId,
  parts: [PartId],
  first: Place,
  second: Place,
  counts: Map<PartId, Nat>,
  first_spreads: Map<PartId, List<Nat>>,
  second_spreads: Map<PartId, List<Nat>>,
  edit budget: Budget,
) -> Share {
  spec hits = ways_before(plan.links, plan.members(id), first, second)
  proved require plan.is_split(id, parts) and plan.has_all(id, [first, second])
  proved require every inner in parts {
    not plan.has_all(inner, [first, second]) or has_count(plan, counts, inner, first, second)
  }

  proved require if parted_in(plan, id, first, second) is some((a, b)) {
    has_spread(plan, first_spreads, a, first) and has_spread(plan, second_spreads, b, second)
  }

  claim if succeeds {
    is_same_share(result.hits.value(), result.total.value(), hits, plan.count(id))
  }

  proof plan.describe_split(id, parts)
  one = plan.holder(parts, first)
  other = plan.holder(parts, second)
  proof share_carries_over(plan, id, parts, one, other, first, second)
  if one == other {
    return Share { hits: counts[parts[one]], total: plan.part(parts[one]).count }
  }

  if plan.part(id).shape is :consecutive(_) {
    return Share { hits: exact.of(Int(one < other)), total: exact.of(1) }
  }

  prove parted_in(plan, id, first, second) == some((parts[one], parts[other]))
  prove values(first_spreads[parts[one]])
    == tallies.spread_of(plan.links, plan.members(parts[one]), first)
  prove values(second_spreads[parts[other]])
    == tallies.spread_of(plan.links, plan.members(parts[other]), second)
  share_when_apart(first_spreads[parts[one]], second_spreads[parts[other]], edit budget)
}

fn count_by_first(
  plan: Plan,
  id: PartId,
  choices: [Choice],
  first: Place,
  second: Place,
  counts: Map<PartId, Nat>,
) -> Nat {
  spec members = plan.members(id)
  proved require first != second and plan.has_all(id, [first, second])
  proved require plan.shape(id) is :tangled(all) and all == choices
  proved require every choice in choices {
    not plan.has_all(choice.rest, [first, second])
      or has_count(plan, counts, choice.rest, first, second)
  }

  claim result.value() == ways_before(plan.links, members, first, second)

  spec firsts = firsts_of(choices)
  proof plan.describe_choices(id, choices)
  proof tallies.before_by_first(plan.links, members, firsts, first, second)
  var hits = Nat.zero()
  for at, choice in choices {
    invariant hits.value()
      == firsts[..at].sum(head => before_after(plan.links, members, head, first, second))

    if choice.first == first {
      hits = hits.add(plan.part(choice.rest).count)
    } else if choice.first != second {
      hits = hits.add(counts[choice.rest])
    }
  }

  hits
}

// Takes each item's spread in its own part, and counts the orders of those two parts together.
fn share_when_apart(first: [Nat], second: [Nat], edit budget: Budget) -> Share {
  spec a = values(first)
  spec b = values(second)
  proved require first.size >= 1 and first.size + second.size <= 1 << 30
  claim if succeeds { result.hits.value() == ways_across(a, b) }
  claim if succeeds {
    result.total.value() == ways_ahead(a, b.size, b.size + 1) * b.sum()
  }

  // For each number of the second part's items, the ways for just that many to precede the first.
  preceded_by = spreads.merge(first, second.size, counts_own: false, edit budget)

  // The first item is ahead if no more items precede it than the second has before it in its part.
  var hits = Nat.zero(), ahead = Nat.zero(), second_count = Nat.zero()
  for position, ways in second {
    invariant ahead.value() == ways_ahead(a, b.size, position)
      and second_count.value() == b[..position].sum()
    invariant hits.value()
      == range_list(0, position).sum(at => b[at] * ways_ahead(a, b.size, at + 1))

    ahead = ahead.add(preceded_by[position])
    budget.spend(ahead.limbs.size * ways.limbs.size)
    hits = hits.add(ahead.mul(ways))
    second_count = second_count.add(ways)
  }

  Share { hits, total: ahead.add(preceded_by[second.size]).mul(second_count) }
}
