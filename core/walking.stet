// Finds the parts of a plan that a pair's query has to work on.
import ./budget { Budget, link_steps, part_steps }
import ./parts { PartId, Shape, parts_in }
import ./plan { Plan }
import ./splitting { Place }

// Each of `ids` has the places, and comes after the parts in it that do too.
pub spec fn is_bottom_up(plan: Plan, places: [Int], ids: [PartId]) -> Bool {
  every at, id in ids {
    plan.has_all(id, places) and every inner in parts_in(plan.shape(id)) {
      not plan.has_all(inner, places) or ids[..at].has(inner)
    }
  }
}

// Returns `starts` and the parts inside them that have all of these places, smallest first.
internal fn parts_with(
  plan: Plan,
  places: [Place],
  starts: [PartId],
  edit budget: Budget,
) -> List<PartId> {
  proved require every id in starts { plan.has_all(id, places) }
  claim if succeeds {
    is_bottom_up(plan, places, result) and every id in starts { result.has(id) }
  }

  var seen = Set.of(starts), found = seen.keys(), done = 0
  while done < found.size {
    invariant 0 <= done <= found.size and every id: PartId { seen.has(id) == found.has(id) }
    invariant (every id in found { plan.has_all(id, places) })
      and every id in starts { seen.has(id) }
    invariant every i in 0..done {
      every id in parts_in(plan.shape(found[i])) { not plan.has_all(id, places) or seen.has(id) }
    }

    decreases max(budget.left, 0)

    proof plan.inner_parts_are_smaller(found[done])
    inner = inner_parts(plan.part(found[done]).shape)
    budget.spend(part_steps + inner.size * link_steps)
    spec earlier = found
    for at, id in inner {
      invariant earlier.is_prefix_of(found)
        and every each: PartId { seen.has(each) == found.has(each) }
      invariant every each in found { plan.has_all(each, places) }
      invariant every i in 0..at { not plan.has_all(inner[i], places) or seen.has(inner[i]) }

      if places.all(place => plan.has(id, place)) and seen.add(id) { found.push(id) }
    }

    done += 1
  }

  found.sort_by_int(id => id.size)
  prove every id in found {
    every inner in parts_in(plan.shape(id)) {
      not plan.has_all(inner, places) or (found.has(inner) and inner.size < id.size)
    }
  } by {
    plan.inner_parts_are_smaller(id)
  }

  found
}

fn inner_parts(shape: Shape) -> List<PartId> {
  claim result == parts_in(shape)

  match shape {
    :single(_) => []
    :independent(parts) | :consecutive(parts) => parts
    :tangled(choices) => choices.map(choice => choice.rest)
  }
}
