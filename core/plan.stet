// A record of how a graph's orders arise: the parts that it splits into, and how many orders each
// has. planning.stet builds it.
part narrowing, proofs/plan

import ./budget { Budget }
import ./layers { Layers }
import ./part_counts
import ./parts {
  Choice, Part, PartId, Sets, Shape, all_known, are_choices, are_counted, are_counted_below,
  are_sets, count_by_shape, firsts_of, has_shape, inner_of, is_known, is_part, members_of,
  part_is_added, parts_in, split_of,
}
import ./place_sets { stands_for }
import ./predecessors { go_up }
import ./splitting { Place, is_set }
import ./theory/listing { ways }
import ./theory/lists
import ./theory/partitions

pub type Plan {
  pub readonly items: List<Int>,     // The item at each place.
  pub readonly places: List<Place>,  // The place of each item.
  pub readonly whole: PartId,
  layers: Layers,                                   // A part only refers to smaller ones.
  pub readonly links: ProofOnly<List<(Int, Int)>>,  // The edges, by place.
  pub readonly sets: ProofOnly<Sets>,
}
  claim @places.size == @items.size and @items.size <= 1 << 30 and go_up(@links, @items.size)
  claim @knows(@whole) and are_counted(@links, @sets, @layers.all, @items.size)

pub spec fn Plan.knows(self, id: PartId) -> Bool { is_known(@sets, id) }
pub spec fn Plan.members(self, id: PartId) -> [Int] { members_of(@sets, id) }
pub spec fn Plan.inner(self, ids: [PartId]) -> [List<Int>] { inner_of(@sets, ids) }
pub spec fn Plan.count(self, id: PartId) -> Int { ways(@links, @members(id)) }

pub spec fn Plan.shape(self, id: PartId) -> Shape {
  if id.size < @layers.all.size and id.slot < @layers.all[id.size].size {
    @layers.all[id.size][id.slot].shape
  } else {
    :single(0)
  }
}

internal fn Plan.new(
  take items: List<Int>,
  take places: List<Place>,
  whole: PartId,
  take layers: List<List<Part>>,
  links: ProofOnly<[(Int, Int)]>,
  sets: ProofOnly<Sets>,
) -> Plan {
  proved require places.size == items.size and items.size <= 1 << 30 and go_up(links, items.size)
  proved require is_known(sets, whole) and are_counted(links, sets, layers, items.size)
  claim result.items == old items and result.places == old places and result.whole == whole
  claim result.links == links and result.sets == sets

  Plan { items, places, whole, layers: Layers.new(layers), links: proof_only(links), sets }
}

internal fn Plan.part(self, id: PartId) -> read Part {
  proved require @knows(id)
  claim result.count.value() == @count(id) and result.shape == @shape(id)
  claim stands_for(result.set, @members(id))

  @layers.view().part(id)
}

internal fn Plan.has(self, id: PartId, place: Place) -> Bool {
  proved require @knows(id)
  claim result == @members(id).has(place)

  set = @part(id).set
  place_sets.has(set, place)
}

// Returns the position of the part that has this place.
internal fn Plan.holder(self, parts: [PartId], place: Place) -> Size {
  proved require all_known(@sets, parts) and any id in parts { @members(id).has(place) }
  claim result == @holder_of(parts, place)
  claim result < parts.size and @members(parts[result]).has(place)

  for at, id in parts {
    if @has(id, place) { return at }
  }

  never
}

pub spec fn Plan.holder_of(self, parts: [PartId], place: Int) -> Int {
  parts.find_where(id => @members(id).has(place)) else -1
}

pub spec fn Plan.has_all(self, id: PartId, places: [Int]) -> Bool {
  @knows(id) and every place in places { @members(id).has(place) }
}
