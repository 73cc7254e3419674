// Why a pair's share of a split is its share of the parts that hold it.
part of pairs

// The two independent parts of this one that the items fall into, if they do.
spec fn parted_in(plan: Plan, id: PartId, first: Int, second: Int) -> (PartId, PartId)? {
  :independent(parts) = plan.shape(id) else return none
  one = plan.holder_of(parts, first)
  other = plan.holder_of(parts, second)
  if one != other and one >= 0 and other >= 0 { (parts[one], parts[other]) } else { none }
}

proof fn share_carries_over(
  plan: Plan,
  id: PartId,
  parts: [PartId],
  one: Int,
  other: Int,
  first: Int,
  second: Int,
) {
  require plan.is_split(id, parts)
  require 0 <= one < parts.size, plan.members(parts[one]).has(first)
  require 0 <= other < parts.size, plan.members(parts[other]).has(second)

  spec own = plan.members(parts[one])
  spec a = tallies.spread_of(plan.links, own, first)
  spec b = tallies.spread_of(plan.links, plan.members(parts[other]), second)
  spec hits = ways_before(plan.links, plan.members(id), first, second)
  claim if one == other {
    is_same_share(
      ways_before(plan.links, own, first, second),
      plan.count(parts[one]),
      hits,
      plan.count(id),
    )
  } else if plan.shape(id) is :independent(_) {
    a.size + b.size <= 1 << 30
      and is_same_share(
        ways_across(a, b),
        ways_ahead(a, b.size, b.size + 1) * b.sum(),
        hits,
        plan.count(id),
      )
  } else {
    is_same_share(Int(one < other), 1, hits, plan.count(id))
  }

  inner = plan.inner(parts)
  plan.describe(id)
  plan.describe_split(id, parts)
  plan.describe(parts[one])
  if plan.shape(id) is :independent(_) {
    if one == other {
      shares.independent_together(plan.links, plan.members(id), inner, one, first, second)
    } else {
      shares.independent_across(plan.links, plan.members(id), inner, one, other, first, second)
      pigeonhole(inner[one] + inner[other], place => place, plan.members(id))
    }
  } else if one == other {
    shares.consecutive_together(plan.links, inner, one, first, second)
  } else if one < other {
    shares.consecutive_across(plan.links, inner, one, other, first, second)
  } else {
    shares.consecutive_across(plan.links, inner, other, one, second, first)
  }
}
