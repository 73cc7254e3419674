// A record of how a graph's orders arise: the parts that it splits into, and how many orders each
// has. planning.stet builds it.
part proofs/plan

import ./exact
import ./parts {
  Choice, Part, PartId, Sets, Shape, all_known, are_choices, are_counted, count_by_shape, firsts_of,
  has_shape, inner_of, is_known, is_part, members_of, part_is_added, parts_in, sizes_of, split_of,
}
import ./place_sets { stands_for }
import ./predecessors { go_up }
import ./shuffles
import ./splitting { Place, is_set }
import ./theory/factorials { product }
import ./theory/listing { ways }
import ./theory/lists
import ./theory/partitions

pub type Plan {
  pub readonly items: List<Int>,     // The item at each place.
  pub readonly places: List<Place>,  // The place of each item.
  pub readonly whole: PartId,
  layers: Frozen<List<List<Part>>>,  // By size. A part only refers to smaller ones.
  added: Map<u32, List<Part>> = Map(),  // By size too. Their slots follow those of the layer.
  pub readonly links: ProofOnly<List<(Int, Int)>>,  // The edges, by place.
  pub readonly sets: ProofOnly<Sets>,
  parts: ProofOnly<List<List<Part>>>,  // Each layer, followed by what was added to it.
}
  claim @places.size == @items.size and @items.size <= 1 << 30 and go_up(@links, @items.size)
  claim @knows(@whole) and are_counted(@links, @sets, @parts, @items.size)
  claim are_stored(@parts, @layers.value, @added)

pub spec fn Plan.knows(self, id: PartId) -> Bool { is_known(@sets, id) }
pub spec fn Plan.members(self, id: PartId) -> [Int] { members_of(@sets, id) }
pub spec fn Plan.inner(self, ids: [PartId]) -> [List<Int>] { inner_of(@sets, ids) }
pub spec fn Plan.count(self, id: PartId) -> Int { ways(@links, @members(id)) }

pub spec fn Plan.shape(self, id: PartId) -> Shape {
  if id.size < @parts.size and id.slot < @parts[id.size].size {
    @parts[id.size][id.slot].shape
  } else {
    :single(0)
  }
}

internal fn Plan.new(
  take items: List<Int>,
  take places: List<Place>,
  whole: PartId,
  take layers: List<List<Part>>,
  links: ProofOnly<[(Int, Int)]>,
  sets: ProofOnly<Sets>,
) -> Plan {
  proved require places.size == items.size and items.size <= 1 << 30 and go_up(links, items.size)
  proved require is_known(sets, whole) and are_counted(links, sets, layers, items.size)
  claim result.items == old items and result.places == old places and result.whole == whole
  claim result.links == links and result.sets == sets

  Plan {
    items,
    places,
    whole,
    parts: proof_only(layers),
    layers: Frozen.of(layers),
    links: proof_only(links),
    sets,
  }
}

internal fn Plan.part(self, id: PartId) -> read Part {
  proved require @knows(id)
  claim result.count.value() == @count(id) and result.shape == @shape(id)
  claim stands_for(result.set, @members(id))

  layer = @layers.value[id.size]
  if id.slot < layer.size { layer[id.slot] } else { @added[id.size][id.slot - layer.size] }
}

// Adds a part that splits into some that the plan has. That's how a run describes what it has left,
// in a copy of the plan that shares the layers.
internal fn Plan.add_split(
  edit self,
  members: [Place],
  take parts: List<PartId>,
  is_independent: Bool,
) -> PartId {
  spec wanted = split_of(old parts, is_independent)
  proved require is_set(members, @items.size) and has_shape(@links, @sets, members, wanted)
  claim @builds_on(old self)
  claim @knows(result) and @members(result) == members and @shape(result) == wanted

  proof split_count(self, members, parts, is_independent)
  var set = List<u64>(), count = exact.of(1)
  place_sets.pack(members, edit set)
  if is_independent {
    sizes = sizes_of(parts)
    prove sizes == partitions.sizes_of(@inner(parts))
    count = shuffles.count(sizes)
  }

  spec start = count.value()
  spec counts = partitions.counts_of(@links, @inner(parts))
  for at, id in parts {
    invariant count.value() == start * product(counts[..at])

    proof @describe(id)
    proof if id.size == 1 { listing.few_members(@links, @members(id)) }
    if id.size == 1 { continue }
    count = count.mul(@part(id).count)
  }

  shape: Shape = if is_independent { :independent(parts) } else { :consecutive(parts) }
  @add(proof_only(members), u32(members.size), Part { set, shape, count })
}

fn Plan.add(edit self, members: ProofOnly<[Int]>, size: u32, take part: Part) -> PartId {
  proved require size == members.size and size <= @items.size and is_set(members, @items.size)
  proved require is_part(@links, @sets, members, part)
    and part.count.value() == ways(@links, members)
  claim @builds_on(old self)
  claim @knows(result) and @members(result) == members and @shape(result) == (old part).shape

  proof part_is_added(@links, @sets, @parts, @items.size, members, part)
  slot = @layers.value[size].size + (@added.get(size)?.size else 0)

  // 2^32 parts of one size would take hundreds of gigabytes. `Found` has no room for more either.
  id = PartId { size, slot: u32.of(slot) else out_of_memory() }
  @sets = proof_only(@sets.with_item_at(size, @sets[size] + [members]))
  @parts = proof_only(@parts.with_item_at(size, @parts[size] + [part]))
  @added.get_or_insert(size, []).push(part)
  id
}

// Makes this a plan of just that part's items.
internal fn Plan.narrow_to(edit self, id: PartId) {
  proved require @knows(id)
  claim @builds_on(old self) and @whole == id and @sets == old @sets
  claim every each: PartId { @shape(each) == (old self).shape(each) }

  @whole = id
}

internal fn Plan.has(self, id: PartId, place: Place) -> Bool {
  proved require @knows(id)
  claim result == @members(id).has(place)

  set = @part(id).set
  place_sets.has(set, place)
}

// Returns the position of the part that has this place.
internal fn Plan.holder(self, parts: [PartId], place: Place) -> Size {
  proved require all_known(@sets, parts) and any id in parts { @members(id).has(place) }
  claim result == @holder_of(parts, place)
  claim result < parts.size and @members(parts[result]).has(place)

  for at, id in parts {
    if @has(id, place) { return at }
  }

  never
}

pub spec fn Plan.holder_of(self, parts: [PartId], place: Int) -> Int {
  parts.find_where(id => @members(id).has(place)) else -1
}

pub spec fn Plan.has_all(self, id: PartId, places: [Int]) -> Bool {
  @knows(id) and every place in places { @members(id).has(place) }
}
