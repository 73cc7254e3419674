// Works out how many orders a graph has, and keeps a record of how they arise.
//
// The graph is split into parts, and those into smaller ones. Where a part won't split, each item
// that could finish first leaves a smaller part, which may split again. Each set of items is only
// worked on once, however many ways lead to it. Nothing here recurses, since a part can be nested
// as deeply as the graph has items.
part proofs/plan

import big { Nat }
import ./budget { Budget, OverBudget, link_steps, part_steps, word_steps }
import ./exact
import ./place_sets { stands_for }
import ./precedence { Precedence }
import ./predecessors { go_up }
import ./shuffles
import ./splitting { Place, Splitter, is_set }
import ./theory/factorials { product }
import ./theory/listing { ways }
import ./theory/lists { minus }
import ./theory/partitions
import ./theory/renaming { is_renaming }

// A part's number of items, and its position among the parts of that size.
pub data PartId { size: u32, slot: u32 }

// An item that can finish first, and what's left after it.
pub data Choice { first: Place, rest: PartId }

pub type Shape =
  | single(Place)
  | independent(List<PartId>)
  | consecutive(List<PartId>)
  | tangled(List<Choice>)

pub data Part { set: List<u64>, shape: Shape, count: Nat }

// For each size and slot, the places in that part.
pub type Sets = List<List<List<Int>>>

pub type Plan {
  pub readonly items: List<Int>,     // The item at each place.
  pub readonly places: List<Place>,  // The place of each item.
  pub readonly whole: PartId,
  layers: Frozen<List<List<Part>>>,  // By size. A part only refers to smaller ones.
  added: Map<u32, List<Part>> = Map(),  // By size too. Their slots follow those of the layer.
  pub readonly links: ProofOnly<List<(Int, Int)>>,  // The edges, by place.
  pub readonly sets: ProofOnly<Sets>,
  parts: ProofOnly<List<List<Part>>>,  // Each layer, followed by what was added to it.
}
  claim @places.size == @items.size and @items.size <= 1 << 30 and go_up(@links, @items.size)
  claim @knows(@whole) and are_counted(@links, @sets, @parts, @items.size)
  claim are_stored(@parts, @layers.value, @added)

pub spec fn Plan.knows(self, id: PartId) -> Bool { is_known(@sets, id) }
pub spec fn Plan.members(self, id: PartId) -> [Int] { members_of(@sets, id) }
pub spec fn Plan.inner(self, ids: [PartId]) -> [List<Int>] { inner_of(@sets, ids) }
pub spec fn Plan.count(self, id: PartId) -> Int { ways(@links, @members(id)) }

pub spec fn Plan.shape(self, id: PartId) -> Shape {
  if id.size < @parts.size and id.slot < @parts[id.size].size {
    @parts[id.size][id.slot].shape
  } else {
    :single(0)
  }
}

pub fn Plan.new(rules: Precedence, edit budget: Budget) -> Plan fails OverBudget {
  claim if succeeds { result.items.size == rules.item_count }
  claim if succeeds {
    result.members(result.whole) == range_list(0, rules.item_count)
  }

  claim if succeeds {
    is_renaming(rules.edges, result.links, result.items, result.places)
  }

  // Every item ends up as a part of its own. Those are paid for first, because the lists below take
  // memory for each item before any part is found.
  budget.spend(rules.item_count * part_steps)
  var splitter = Splitter.new(rules), found = Found.new(rules.item_count), set = List<u64>()
  spec links = splitter.predecessors.links
  all = List.filled_by(rules.item_count, place => u32(place))
  place_sets.pack(all, edit set)
  whole = found.id_of(set, proof_only(all), all.size, edit budget)

  // The parts are found from the largest to the smallest, and then counted the other way.
  var layers = List.filled_by(rules.item_count + 1, _ => List<Part>())
  for size in reverse 0..rules.item_count + 1 {
    spec before = found.sets
    spec earlier = layers
    layers[size] = split_layer(size, edit splitter, edit found, edit budget)
    prove every done in size + 1..layers.size {
      is_layer(links, found.sets, done, layers[done])
    } by {
      layer_is_kept(links, before, found.sets, done, earlier[done])
    }
  }

  count_parts(proof_only(links), proof_only(found.sets), edit layers, edit budget)
  Plan {
    items: splitter.items,
    places: splitter.places,
    whole,
    parts: proof_only(layers),
    layers: Frozen.of(layers),
    links: proof_only(links),
    sets: proof_only(found.sets),
  }
}

internal fn Plan.part(self, id: PartId) -> read Part {
  proved require @knows(id)
  claim result.count.value() == @count(id) and result.shape == @shape(id)
  claim stands_for(result.set, @members(id))

  layer = @layers.value[id.size]
  if id.slot < layer.size { layer[id.slot] } else { @added[id.size][id.slot - layer.size] }
}

// Adds a part that splits into some that the plan has. That's how a run describes what it has left,
// in a copy of the plan that shares the layers.
internal fn Plan.add_split(
  edit self,
  members: [Place],
  take parts: List<PartId>,
  is_independent: Bool,
) -> PartId {
  spec wanted = split_of(old parts, is_independent)
  proved require is_set(members, @items.size) and has_shape(@links, @sets, members, wanted)
  claim @builds_on(old self)
  claim @knows(result) and @members(result) == members and @shape(result) == wanted

  proof split_count(self, members, parts, is_independent)
  var set = List<u64>(), count = exact.of(1)
  place_sets.pack(members, edit set)
  if is_independent {
    sizes = sizes_of(parts)
    prove sizes == partitions.sizes_of(@inner(parts))
    count = shuffles.count(sizes)
  }

  spec start = count.value()
  spec counts = partitions.counts_of(@links, @inner(parts))
  for at, id in parts {
    invariant count.value() == start * product(counts[..at])

    proof @describe(id)
    proof if id.size == 1 { listing.few_members(@links, @members(id)) }
    if id.size == 1 { continue }
    count = count.mul(@part(id).count)
  }

  shape: Shape = if is_independent { :independent(parts) } else { :consecutive(parts) }
  @add(proof_only(members), u32(members.size), Part { set, shape, count })
}

fn Plan.add(edit self, members: ProofOnly<[Int]>, size: u32, take part: Part) -> PartId {
  proved require size == members.size and size <= @items.size and is_set(members, @items.size)
  proved require is_part(@links, @sets, members, part)
    and part.count.value() == ways(@links, members)
  claim @builds_on(old self)
  claim @knows(result) and @members(result) == members and @shape(result) == (old part).shape

  proof part_is_added(@links, @sets, @parts, @items.size, members, part)
  slot = @layers.value[size].size + (@added.get(size)?.size else 0)

  // 2^32 parts of one size would take hundreds of gigabytes. `Found` has no room for more either.
  id = PartId { size, slot: u32.of(slot) else out_of_memory() }
  @sets = proof_only(@sets.with_item_at(size, @sets[size] + [members]))
  @parts = proof_only(@parts.with_item_at(size, @parts[size] + [part]))
  @added.get_or_insert(size, []).push(part)
  id
}

// Makes this a plan of just that part's items.
internal fn Plan.narrow_to(edit self, id: PartId) {
  proved require @knows(id)
  claim @builds_on(old self) and @whole == id and @sets == old @sets
  claim every each: PartId { @shape(each) == (old self).shape(each) }

  @whole = id
}

internal fn Plan.has(self, id: PartId, place: Place) -> Bool {
  proved require @knows(id)
  claim result == @members(id).has(place)

  set = @part(id).set
  place_sets.has(set, place)
}

// Returns the position of the part that has this place.
internal fn Plan.holder(self, parts: [PartId], place: Place) -> Size {
  proved require all_known(@sets, parts) and any id in parts { @members(id).has(place) }
  claim result == @holder_of(parts, place)
  claim result < parts.size and @members(parts[result]).has(place)

  for at, id in parts {
    if @has(id, place) { return at }
  }

  never
}

pub spec fn Plan.holder_of(self, parts: [PartId], place: Int) -> Int {
  parts.find_where(id => @members(id).has(place)) else -1
}

pub spec fn Plan.has_all(self, id: PartId, places: [Int]) -> Bool {
  @knows(id) and every place in places { @members(id).has(place) }
}

pub spec fn parts_in(shape: Shape) -> [PartId] {
  match shape {
    :single(_) => []
    :independent(parts) | :consecutive(parts) => parts
    :tangled(choices) => choices.map(choice => choice.rest)
  }
}

pub fn sizes_of(parts: [PartId]) -> List<Size> { parts.map(id => Size(id.size)) }

// The sets that have been met. For each size below `open`, which are those that haven't been split
// yet, it has each set's slot.
type Found { slots: List<Map<List<u64>, u32>>, sets: ProofOnly<Sets>, open: ProofOnly<Int> }
  claim 0 <= @open <= @slots.size == @sets.size and 1 <= @sets.size <= (1 << 30) + 1
  claim are_sets(@sets)
  claim every size in 0..@open { has_slots(@slots[size].entry_list(), @sets[size]) }

fn Found.new(item_count: Size) -> Found {
  proved require item_count <= 1 << 30
  claim result.open == result.sets.size == item_count + 1

  Found {
    slots: List.filled_by(item_count + 1, _ => Map()),
    sets: proof_only(range_list(0, item_count + 1).map(_ => List<List<Int>>())),
    open: proof_only(item_count + 1),
  }
}

fn Found.id_of(
  edit self,
  set: [u64],
  members: ProofOnly<[Int]>,
  size: Size,
  edit budget: Budget,
) -> PartId {
  proved require stands_for(set, members) and is_set(members, @sets.size - 1)
  proved require size == members.size and size < @open
  claim @open == old @open and extends(@sets, old @sets, @open)
  claim if succeeds {
    is_known(@sets, result) and members_of(@sets, result) == members
  }

  budget.spend(link_steps + set.size)
  edit slots = @slots[size]
  next_slot = u32(slots.size)
  slot = slots.get_or_insert(set, next_slot)
  if slot == next_slot {
    @sets = proof_only(@sets.with_item_at(size, @sets[size] + [members]))
    is_paid_for = size == 1  // By `Plan.new`.
    budget.spend(set.size * word_steps + if is_paid_for { 0 } else { part_steps })
  }

  proof place_sets.stands_for_one(set, members, @sets[size][slot])
  PartId { size: u32(size), slot }
}

fn Found.ids_of(edit self, parts: [List<Place>], edit budget: Budget) -> List<PartId> {
  proved require every part in parts { is_set(part, @sets.size - 1) and part.size < @open }
  claim @open == old @open and extends(@sets, old @sets, @open)
  claim if succeeds {
    all_known(@sets, result) and inner_of(@sets, result) == parts
  }

  var set = List<u64>(), ids = List<PartId>()
  ids.reserve(parts.size)
  for at, places in parts {
    invariant @open == old @open and extends(@sets, old @sets, @open)
    invariant ids.size == at
      and every i, id in ids { is_known(@sets, id) and members_of(@sets, id) == parts[i] }

    place_sets.pack(places, edit set)
    ids.push(@id_of(set, proof_only(places), places.size, edit budget))
  }

  ids
}

// Returns the choice of each of `firsts` from this set.
fn Found.choices_of(
  edit self,
  set: [u64],
  members: [Place],
  firsts: [Place],
  edit budget: Budget,
) -> List<Choice> {
  proved require stands_for(set, members)
    and is_set(members, @sets.size - 1)
    and members.size <= @open
  proved require every first in firsts { members.has(first) }
  claim @open == old @open and extends(@sets, old @sets, @open)
  claim if succeeds {
    firsts_of(result) == firsts and are_choices(@sets, members, result)
  }

  var rest = List<u64>(), choices = List<Choice>()
  choices.reserve(firsts.size)
  for at, first in firsts {
    invariant @open == old @open and extends(@sets, old @sets, @open)
    invariant firsts_of(choices) == firsts[..at] and are_choices(@sets, members, choices)

    place_sets.without(set, first, edit rest)
    proof place_sets.stands_for_rest(set, members, first, rest)
    id = @id_of(rest, proof_only(minus(members, first)), members.size - 1, edit budget)
    choices.push(Choice { first, rest: id })
  }

  choices
}

// Splits each set of the largest size that's left.
fn split_layer(
  size: Size,
  edit splitter: Splitter,
  edit found: Found,
  edit budget: Budget,
) -> List<Part> {
  spec links = old splitter.predecessors.links
  proved require found.open == size + 1 and found.sets.size == splitter.items.size + 1
  claim is_same_graph(splitter, old splitter)
  claim if succeeds {
    found.open == size and extends(found.sets, old found.sets, size)
  }

  claim if succeeds { is_layer(links, found.sets, size, result) }

  found.open = proof_only(size)
  sets = replace(edit found.slots[size], Map()).into_list()
  spec members = found.sets[size]
  var layer = List<Part>()
  for slot, (set, _) in take sets {
    invariant found.open == size
      and extends(found.sets, old found.sets, size)
      and layer.size == slot

    spec before = found.sets
    shape = shape_of(set, proof_only(members[slot]), edit splitter, edit found, edit budget)
    prove every i, part in layer { is_part(links, found.sets, members[i], part) } by {
      shape_is_kept(links, before, found.sets, size, members[i], part.shape)
    }

    layer.push(Part { set, shape, count: Nat.zero() })
  }

  layer
}

fn shape_of(
  set: [u64],
  wanted: ProofOnly<[Int]>,
  edit splitter: Splitter,
  edit found: Found,
  edit budget: Budget,
) -> Shape {
  spec links = old splitter.predecessors.links
  proved require stands_for(set, wanted) and is_set(wanted, splitter.items.size)
  proved require wanted.size == found.open and found.sets.size == splitter.items.size + 1
  claim is_same_graph(splitter, old splitter)
  claim found.open == old found.open and extends(found.sets, old found.sets, found.open)
  claim if succeeds { has_shape(links, found.sets, wanted, result) }

  var members = List<Place>()
  place_sets.unpack(set, edit members)
  proof place_sets.stands_for_one(set, members, wanted)
  if members.is_empty() { return :consecutive([]) }
  if members.size == 1 { return :single(members[0]) }

  budget.spend(splitter.work(members))
  match splitter.split(members) {
    :independent(parts) => {
      proof partitions.independent_count(links, members, parts)
      proof parts_are_smaller(members, parts)
      :independent(found.ids_of(parts, edit budget))
    }
    :consecutive(parts) => {
      proof partitions.consecutive_count(links, parts)
      :consecutive(found.ids_of(parts, edit budget))
    }
    :tangled(firsts) => :tangled(found.choices_of(set, members, firsts, edit budget))
  }
}

// Counts each part's orders, from those of the smaller parts.
fn count_parts(
  links: ProofOnly<[(Int, Int)]>,
  sets: ProofOnly<Sets>,
  edit layers: [List<Part>],
  edit budget: Budget,
) {
  proved require go_up(links, sets.size - 1) and are_layers(links, sets, layers)
  claim if succeeds { are_counted(links, sets, layers, sets.size - 1) }

  for size in 0..layers.size {
    invariant are_layers(links, sets, layers) and are_counted_below(links, sets, layers, size)

    for slot in 0..layers[size].size {
      invariant every done in 0..slot {
        layers[size][done].count.value() == ways(links, sets[size][done])
      }

      count = count_of(
        links,
        sets,
        proof_only(sets[size][slot]),
        layers,
        layers[size][slot].shape,
        edit budget,
      )
      layers[size][slot].count = count
    }
  }
}

fn count_of(
  links: ProofOnly<[(Int, Int)]>,
  sets: ProofOnly<Sets>,
  members: ProofOnly<[Int]>,
  layers: [List<Part>],
  shape: Shape,
  edit budget: Budget,
) -> Nat {
  proved require go_up(links, sets.size - 1) and members.size < sets.size <= (1 << 30) + 1
  proved require is_set(members, sets.size - 1) and has_shape(links, sets, members, shape)
  proved require are_sets(sets) and are_counted_below(links, sets, layers, members.size)
  claim if succeeds { result.value() == ways(links, members) }

  proof count_by_shape(links, sets, members, shape)
  count = match shape {
    :single(_) => exact.of(1)
    :consecutive(parts) => times_counts(links, sets, layers, exact.of(1), parts, edit budget)
    :independent(parts) => {
      sizes = sizes_of(parts)
      prove sizes == partitions.sizes_of(inner_of(sets, parts))
      budget.spend(shuffles.work(sizes))
      times_counts(links, sets, layers, shuffles.count(sizes), parts, edit budget)
    }
    :tangled(choices) => {
      var total = Nat.zero()
      for at, choice in choices {
        invariant total.value()
          == choices[..at].sum(each => ways(links, members_of(sets, each.rest)))

        total = total.add(layers[choice.rest.size][choice.rest.slot].count)
      }

      budget.spend(choices.size * total.limbs.size)
      total
    }
  }

  budget.spend(count.limbs.size * word_steps)
  count
}

fn times_counts(
  links: ProofOnly<[(Int, Int)]>,
  sets: ProofOnly<Sets>,
  layers: [List<Part>],
  take start: Nat,
  parts: [PartId],
  edit budget: Budget,
) -> Nat {
  spec counts = partitions.counts_of(links, inner_of(sets, parts))
  proved require go_up(links, sets.size - 1) and are_sets(sets)
  proved require every id in parts {
    is_known(sets, id) and are_counted_below(links, sets, layers, id.size + 1)
  }

  claim if succeeds { result.value() == start.value() * product(counts) }

  spec first = start.value()
  var total = start
  for at, id in parts {
    invariant total.value() == first * product(counts[..at])

    proof if id.size == 1 { listing.few_members(links, members_of(sets, id)) }
    if id.size == 1 { continue }
    factor = layers[id.size][id.slot].count
    budget.spend(total.limbs.size * factor.limbs.size)
    total = total.mul(factor)
  }

  total
}
