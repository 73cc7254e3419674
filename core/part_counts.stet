// Works out how many orders each part has, from the counts of the parts inside it.
import big { Nat }
import ./budget { Budget, word_steps }
import ./exact
import ./layers { View }
import ./parts {
  Part, PartId, Sets, Shape, are_counted, are_counted_below, are_layers, are_sets, count_by_shape,
  has_shape, inner_of, is_known, members_of, sizes_of, split_of,
}
import ./predecessors { go_up }
import ./shuffles
import ./splitting { is_set }
import ./theory/factorials { product }
import ./theory/listing { ways }
import ./theory/partitions

// Fills in each part's count, from the smallest parts up.
internal fn fill_in(
  links: ProofOnly<[(Int, Int)]>,
  sets: ProofOnly<Sets>,
  edit layers: [List<Part>],
  edit budget: Budget,
) {
  proved require go_up(links, sets.size - 1) and are_layers(links, sets, layers)
  claim if succeeds { are_counted(links, sets, layers, sets.size - 1) }

  for size in 0..layers.size {
    invariant are_layers(links, sets, layers) and are_counted_below(links, sets, layers, size)

    for slot in 0..layers[size].size {
      invariant every done in 0..slot {
        layers[size][done].count.value() == ways(links, sets[size][done])
      }

      count = count_part(
        links,
        sets,
        proof_only(sets[size][slot]),
        layers,
        layers[size][slot].shape,
        edit budget,
      )
      layers[size][slot].count = count
    }
  }
}

fn count_part(
  links: ProofOnly<[(Int, Int)]>,
  sets: ProofOnly<Sets>,
  members: ProofOnly<[Int]>,
  layers: [List<Part>],
  shape: Shape,
  edit budget: Budget,
) -> Nat {
  proved require go_up(links, sets.size - 1) and members.size < sets.size <= (1 << 30) + 1
  proved require is_set(members, sets.size - 1) and has_shape(links, sets, members, shape)
  proved require are_sets(sets) and are_counted_below(links, sets, layers, members.size)
  claim if succeeds { result.value() == ways(links, members) }

  proof count_by_shape(links, sets, members, shape)
  count = match shape {
    :single(_) => exact.of(1)
    :consecutive(parts) | :independent(parts) => {
      (view, is_independent) = (View.of(layers), shape is :independent(_))
      of_split(links, sets, members, view, parts, is_independent, is_charged: true, edit budget)
    }
    :tangled(choices) => {
      var total = Nat.zero()
      for at, choice in choices {
        invariant total.value()
          == choices[..at].sum(each => ways(links, members_of(sets, each.rest)))

        total = total.add(layers[choice.rest.size][choice.rest.slot].count)
      }

      budget.spend(choices.size * total.limbs.size)
      total
    }
  }

  budget.spend(count.limbs.size * word_steps)
  count
}

// Returns the count of a set that splits into these parts. The budget only pays for the work if
// `is_charged`, since a run counts what it has left for free.
internal fn of_split(
  links: ProofOnly<[(Int, Int)]>,
  sets: ProofOnly<Sets>,
  members: ProofOnly<[Int]>,
  layers: View,
  parts: [PartId],
  is_independent: Bool,
  is_charged: Bool,
  edit budget: Budget,
) -> Nat {
  proved require go_up(links, sets.size - 1) and members.size < sets.size <= (1 << 30) + 1
  proved require is_set(members, sets.size - 1)
    and has_shape(links, sets, members, split_of(parts, is_independent))
  proved require are_sets(sets) and are_counted_below(links, sets, layers.all, members.size)
  claim succeeds or is_charged
  claim if succeeds { result.value() == ways(links, members) }

  proof count_by_shape(links, sets, members, split_of(parts, is_independent))
  start = if is_independent {
    sizes = sizes_of(parts)
    prove sizes == partitions.sizes_of(inner_of(sets, parts))
    if is_charged { budget.spend(shuffles.work(sizes)) }
    shuffles.count(sizes)
  } else {
    exact.of(1)
  }

  times_counts(links, sets, layers, start, parts, is_charged, edit budget)
}

fn times_counts(
  links: ProofOnly<[(Int, Int)]>,
  sets: ProofOnly<Sets>,
  layers: View,
  take start: Nat,
  parts: [PartId],
  is_charged: Bool,
  edit budget: Budget,
) -> Nat {
  spec counts = partitions.counts_of(links, inner_of(sets, parts))
  proved require go_up(links, sets.size - 1) and are_sets(sets)
  proved require every id in parts {
    is_known(sets, id) and are_counted_below(links, sets, layers.all, id.size + 1)
  }

  claim succeeds or is_charged
  claim if succeeds { result.value() == start.value() * product(counts) }

  spec first = start.value()
  var total = start
  for at, id in parts {
    invariant total.value() == first * product(counts[..at])

    proof if id.size == 1 { listing.few_members(links, members_of(sets, id)) }
    if id.size == 1 { continue }
    factor = layers.part(id).count
    if is_charged { budget.spend(total.limbs.size * factor.limbs.size) }
    total = total.mul(factor)
  }

  total
}
