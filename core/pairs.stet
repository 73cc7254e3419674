// Counts the orders that put one item before another, from the plan that counted them all. Adding
// an edge and counting again would be simpler, but that edge can tangle a graph that splits well.
import big { Nat }
import ./budget { Budget, OverBudget }
import ./exact
import ./plan { PartId, Plan }
import ./splitting { Place }
import ./spreads

// The items have to differ, and no path may link them. So they're never in different consecutive
// parts, and they stay together until one goes first or they fall into different independent parts.
pub fn count_before(plan: Plan, first: Place, second: Place, edit budget: Budget) -> Nat
    fails OverBudget {
  with_both = plan.parts_with([first, second], [plan.whole], edit budget)
  var with_first = List<PartId>(), with_second = List<PartId>()
  for id in with_both {
    :independent(parts) = plan.part(id).shape else continue
    one = parts[plan.holder(parts, first)]
    other = parts[plan.holder(parts, second)]
    if one != other {
      with_first.push(one)
      with_second.push(other)
    }
  }

  first_spreads = spreads.of_item(plan, first, with_first, edit budget)
  second_spreads = spreads.of_item(plan, second, with_second, edit budget)

  var counts = Map<PartId, Nat>()
  for id in with_both {
    part = plan.part(id)
    counts[id] = match part.shape {
      :single(_) => panic("the items differ")
      :consecutive(parts) | :independent(parts) => {
        one = parts[plan.holder(parts, first)]
        other = parts[plan.holder(parts, second)]
        share = if one == other {
          Share { hits: counts[one], total: plan.part(one).count }
        } else {
          share_when_apart(first_spreads[one], second_spreads[other], edit budget)
        }

        // The other parts multiply the hits and the total alike.
        budget.spend(part.count.limbs.size * (8 + 2 * share.total.limbs.size))
        share.hits.mul(exact.divide(part.count, share.total))
      }
      :tangled(choices) => {
        budget.spend(part.count.limbs.size * (8 + choices.size))
        var hits = Nat.zero()
        for choice in choices {
          if choice.first == first {
            hits = hits.add(plan.part(choice.rest).count)
          } else if choice.first != second {
            hits = hits.add(counts[choice.rest])
          }
        }

        hits
      }
    }
  }

  counts[plan.whole]
}

// Out of `total` orders, `hits` have the first item before the second.
data Share { hits: Nat, total: Nat }

// Takes each item's spread in its own part, and counts the orders of those two parts together.
fn share_when_apart(first: [Nat], second: [Nat], edit budget: Budget) -> Share {
  // For each number of the second part's items, the ways for just that many to precede the first.
  var preceded_by = List.filled(second.size + 1, Nat.zero())
  spreads.each_merge(first, second.size, edit budget, (_, others_before, ways) => {
    preceded_by[others_before] = preceded_by[others_before].add(ways)
  })

  // The first item is ahead if no more items precede it than the second has before it in its part.
  var hits = Nat.zero(), ahead = Nat.zero(), second_count = Nat.zero()
  for position, ways in second {
    ahead = ahead.add(preceded_by[position])
    budget.spend(ahead.limbs.size * ways.limbs.size)
    hits = hits.add(ahead.mul(ways))
    second_count = second_count.add(ways)
  }

  Share { hits, total: ahead.add(preceded_by[second.size]).mul(second_count) }
}
