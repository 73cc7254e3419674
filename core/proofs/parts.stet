// What parts stand for, and why their shapes give their counts.
part of parts

pub spec fn is_known(sets: Sets, id: PartId) -> Bool {
  id.size < sets.size and id.slot < sets[id.size].size
}

pub spec fn all_known(sets: Sets, ids: [PartId]) -> Bool {
  every id in ids { is_known(sets, id) }
}

pub spec fn members_of(sets: Sets, id: PartId) -> [Int] {
  if is_known(sets, id) { sets[id.size][id.slot] } else { [] }
}

pub spec fn inner_of(sets: Sets, ids: [PartId]) -> [List<Int>] {
  ids.map(id => members_of(sets, id))
}

pub spec fn firsts_of(choices: [Choice]) -> [Int] { choices.map(choice => Int(choice.first)) }

// A bound on the parts that a walk meets from this one down to its single places, counting itself.
// It's why a run's tree is finite, and why `numbering.max_passes` is enough.
pub spec fn load_of(id: PartId) -> Int { max(2 * id.size - 1, 1) }

pub spec fn are_sets(sets: Sets) -> Bool {
  every size, layer in sets {
    every members in layer { members.size == size and is_set(members, sets.size - 1) }
  }
}

// Sets have only been added, and only at sizes below `open`.
pub spec fn extends(sets: Sets, before: Sets, open: Int) -> Bool {
  sets.size == before.size and every size, layer in before {
    layer.size <= sets[size].size
      and (size < open or layer.size == sets[size].size)
      and every slot, members in layer { sets[size][slot] == members }
  }
}

pub spec fn are_inside(sets: Sets, members: [Int], ids: [PartId]) -> Bool {
  (ids.size >= 2 or members.size == 0) and every id in ids {
    is_known(sets, id) and 0 < members_of(sets, id).size < members.size
  }
}

pub spec fn are_choices(sets: Sets, members: [Int], choices: [Choice]) -> Bool {
  every choice in choices {
    is_known(sets, choice.rest) and members_of(sets, choice.rest) == minus(members, choice.first)
  }
}

// The shape truly says how this set splits.
pub spec fn has_shape(links: [(Int, Int)], sets: Sets, members: [Int], shape: Shape) -> Bool {
  opaque

  match shape {
    :single(place) => members.size == 1 and members[0] == place
    :independent(ids) => {
      are_inside(sets, members, ids)
        and partitions.are_independent(links, members, inner_of(sets, ids))
    }
    :consecutive(ids) => {
      are_inside(sets, members, ids)
        and partitions.are_consecutive(links, inner_of(sets, ids))
        and partitions.joined(inner_of(sets, ids)) == members
    }
    :tangled(choices) => {
      members.size >= 2
        and are_choices(sets, members, choices)
        and listing.are_firsts(links, members, firsts_of(choices))
    }
  }
}

pub spec fn is_part(links: [(Int, Int)], sets: Sets, members: [Int], part: Part) -> Bool {
  stands_for(part.set, members) and has_shape(links, sets, members, part.shape)
}

pub spec fn is_layer(links: [(Int, Int)], sets: Sets, size: Int, layer: [Part]) -> Bool {
  0 <= size < sets.size
    and layer.size == sets[size].size
    and every slot, part in layer { is_part(links, sets, sets[size][slot], part) }
}

pub spec fn are_layers(links: [(Int, Int)], sets: Sets, layers: [List<Part>]) -> Bool {
  layers.size == sets.size <= (1 << 30) + 1
    and are_sets(sets)
    and every size, layer in layers { is_layer(links, sets, size, layer) }
}

pub spec fn are_counted_below(
  links: [(Int, Int)],
  sets: Sets,
  layers: [List<Part>],
  end: Int,
) -> Bool {
  end <= layers.size == sets.size and every size in 0..end {
    layers[size].size == sets[size].size
      and every slot, part in layers[size] { part.count.value() == ways(links, sets[size][slot]) }
  }
}

pub spec fn are_counted(
  links: [(Int, Int)],
  sets: Sets,
  layers: [List<Part>],
  item_count: Int,
) -> Bool {
  opaque

  sets.size == item_count + 1
    and are_layers(links, sets, layers)
    and are_counted_below(links, sets, layers, layers.size)
}

pub spec fn split_of(parts: [PartId], is_independent: Bool) -> Shape {
  if is_independent { :independent(parts) } else { :consecutive(parts) }
}

pub proof fn part_is_added(
  links: [(Int, Int)],
  sets: Sets,
  parts: [List<Part>],
  item_count: Int,
  members: [Int],
  part: Part,
) {
  require are_counted(links, sets, parts, item_count), members.size <= item_count
  require is_set(members, item_count), is_part(links, sets, members, part)
  require part.count.value() == ways(links, members)

  spec size = members.size
  claim sets.size == parts.size == item_count + 1 and sets[size].size == parts[size].size
  claim are_counted(
    links,
    sets.with_item_at(size, sets[size] + [members]),
    parts.with_item_at(size, parts[size] + [part]),
    item_count,
  )

  more_sets = sets.with_item_at(size, sets[size] + [members])
  shape_is_kept(links, sets, more_sets, sets.size, members, part.shape)
  prove every each, layer in parts {
    every slot, other in layer { has_shape(links, more_sets, sets[each][slot], other.shape) }
  } by {
    shape_is_kept(links, sets, more_sets, sets.size, sets[each][slot], other.shape)
  }
}

pub proof fn shape_is_kept(
  links: [(Int, Int)],
  before: Sets,
  sets: Sets,
  open: Int,
  members: [Int],
  shape: Shape,
) {
  require extends(sets, before, open), has_shape(links, before, members, shape)
  claim has_shape(links, sets, members, shape)

  if shape is :consecutive(ids) { prove inner_of(sets, ids) == inner_of(before, ids) }
}

pub proof fn parts_are_smaller(members: [Int], parts: [List<Int>]) {
  require splitting.are_several(parts), members.size == partitions.sizes_of(parts).sum()
  claim every part in parts { part.size < members.size }
}

// No part is empty, so there are no more parts than items.
proof fn few_parts(sets: Sets, members: [Int], ids: [PartId]) {
  require are_inside(sets, members, ids)
  claim ids.size <= partitions.sizes_of(inner_of(sets, ids)).sum()

  prove every size in partitions.sizes_of(inner_of(sets, ids)) { size >= 1 }
}

pub proof fn count_by_shape(links: [(Int, Int)], sets: Sets, members: [Int], shape: Shape) {
  require listing.respects(links, members), has_shape(links, sets, members, shape)
  claim match shape {
    :single(_) => ways(links, members) == 1
    :independent(ids) => {
      inner = inner_of(sets, ids)
      sizes = partitions.sizes_of(inner)
      ids.size <= sizes.sum() == members.size
        and partitions.is_partition(members, inner)
        and ways(links, members)
          == factorials.shuffle_count(sizes) * product(partitions.counts_of(links, inner))
    }
    :consecutive(ids) => {
      inner = inner_of(sets, ids)
      ids.size <= partitions.sizes_of(inner).sum() == members.size
        and partitions.is_partition(members, inner)
        and ways(links, members) == product(partitions.counts_of(links, inner))
    }
    :tangled(choices) => {
      ways(links, members) == choices.sum(choice => ways(links, members_of(sets, choice.rest)))
    }
  }

  if shape is :single(_) { listing.few_members(links, members) }
  if shape is :independent(ids) {
    few_parts(sets, members, ids)
    partitions.independent_count(links, members, inner_of(sets, ids))
  }

  if shape is :consecutive(ids) {
    few_parts(sets, members, ids)
    partitions.consecutive_count(links, inner_of(sets, ids))
  }

  if shape is :tangled(choices) {
    listing.count_by_first(links, members, firsts_of(choices), _ => true)
  }
}
