// An item's *spread* in a part says, for each position, how many of the part's orders put it there.
import big { Nat }
import ./budget { Budget }
import ./exact
import ./plan { PartId, Plan }
import ./shuffles
import ./splitting { Place }

// What the budget is charged for working out and keeping a count, apart from its words.
const count_steps = 40

// Returns the item's spread in each of `parts`, which all hold it, and in the parts inside them.
pub fn of_item(
  plan: Plan,
  place: Place,
  parts: [PartId],
  edit budget: Budget,
) -> Map<PartId, List<Nat>> {
  var spreads = Map<PartId, List<Nat>>()
  for id in plan.parts_with([place], parts, edit budget) {
    budget.spend(id.size * (count_steps + 8 * plan.part(id).count.limbs.size))
    spreads[id] = spread_in(plan, id, place, spreads, edit budget)
  }

  spreads
}

fn spread_in(
  plan: Plan,
  id: PartId,
  place: Place,
  known: Map<PartId, List<Nat>>,
  edit budget: Budget,
) -> List<Nat> {
  part = plan.part(id)
  var spread = List.filled(id.size, Nat.zero())
  match part.shape {
    :single(_) => spread[0] = exact.of(1)
    :consecutive(parts) => {
      at = plan.holder(parts, place)
      offset = parts[..at].sum(earlier => Int(earlier.size))
      for position, ways in known[parts[at]] { spread[offset + position] = ways }
      scale_up(edit spread, part.count, edit budget)
    }
    :independent(parts) => {
      inner = known[parts[plan.holder(parts, place)]]
      each_merge(inner, id.size - inner.size, edit budget, (position, others_before, ways) => {
        spread[position + others_before] = spread[position + others_before].add(ways)
      })

      scale_up(edit spread, part.count, edit budget)
    }
    :tangled(choices) => for choice in choices {
      if choice.first == place {
        spread[0] = plan.part(choice.rest).count
        continue
      }

      budget.spend(id.size * (4 + part.count.limbs.size))
      for position, ways in known[choice.rest] {
        if not ways.is_zero() { spread[position + 1] = spread[position + 1].add(ways) }
      }
    }
  }

  spread
}

// Multiplies in the orders of the other parts, which don't move the item.
fn scale_up(edit spread: [Nat], count: Nat, edit budget: Budget) {
  var total = Nat.zero()
  for ways in spread { total = total.add(ways) }
  factor = exact.divide(count, total)
  for edit ways in spread {
    budget.spend(ways.limbs.size * factor.limbs.size)
    ways = ways.mul(factor)
  }
}

// Shuffles a part's orders with a row of other items. For each position that the item has in its
// own part, and each number of the others that come before it, `visit` gets the number of ways.
pub fn each_merge(spread: [Nat], others: Size, edit budget: Budget, visit: fn(Int, Int, Nat)) {
  // The shuffles in which all of the others come after the item, at its current position.
  budget.spend(shuffles.work([spread.size - 1, others]))
  var all_after = shuffles.count([spread.size - 1, others])
  for position, own_ways in spread {
    later = spread.size - 1 - position
    budget.spend((2 + own_ways.limbs.size) * all_after.limbs.size)
    if not own_ways.is_zero() {
      var ways = own_ways.mul(all_after)
      for before in 0..=others {
        budget.spend(count_steps + 2 * ways.limbs.size)
        visit(position, before, ways)

        // One more of the others joins the items before it, and leaves those after it.
        after = others - before
        if after > 0 {
          ways =
            exact.scale(exact.scale(ways, position + before + 1, before + 1), after, later + after)
        }
      }
    }

    if later > 0 { all_after = exact.scale(all_after, later, later + others) }
  }
}
