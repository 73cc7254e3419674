// Builds a graph's plan.
//
// The graph is split into parts, and those into smaller ones. Where a part won't split, each item
// that could finish first leaves a smaller part, which may split again. Each set of items is only
// worked on once, however many ways lead to it. Nothing here recurses, since a part can be nested
// as deeply as the graph has items.
part proofs/planning

import big { Nat }
import ./budget { Budget, OverBudget, link_steps, part_steps, word_steps }
import ./part_counts
import ./parts {
  Choice, Part, PartId, Sets, Shape, all_known, are_choices, are_sets, extends, firsts_of,
  has_shape, inner_of, is_known, is_layer, is_part, members_of, parts_are_smaller, shape_is_kept,
}
import ./place_sets { stands_for }
import ./plan { Plan }
import ./precedence { Precedence }
import ./splitting { Place, Splitter, is_set }
import ./theory/lists { minus }
import ./theory/partitions
import ./theory/renaming { is_renaming }

pub fn plan_of(rules: Precedence, edit budget: Budget) -> Plan fails OverBudget {
  claim if succeeds { result.items.size == rules.item_count }
  claim if succeeds {
    result.members(result.whole) == range_list(0, rules.item_count)
  }

  claim if succeeds {
    is_renaming(rules.edges, result.links, result.items, result.places)
  }

  // Every item ends up as a part of its own. Those are paid for first, because the lists below take
  // memory for each item before any part is found.
  budget.spend(rules.item_count * part_steps)
  var splitter = Splitter.new(rules), found = Found.new(rules.item_count), set = List<u64>()
  spec links = splitter.predecessors.links
  all = List.filled_by(rules.item_count, place => u32(place))
  place_sets.pack(all, edit set)
  whole = found.id_of(set, proof_only(all), all.size, edit budget)

  // The parts are found from the largest to the smallest, and then counted the other way.
  var layers = List.filled_by(rules.item_count + 1, _ => List<Part>())
  for size in reverse 0..rules.item_count + 1 {
    spec before = found.sets
    spec earlier = layers
    layers[size] = split_layer(size, edit splitter, edit found, edit budget)
    prove every done in size + 1..layers.size {
      is_layer(links, found.sets, done, layers[done])
    } by {
      layer_is_kept(links, before, found.sets, done, earlier[done])
    }
  }

  part_counts.fill_in(proof_only(links), proof_only(found.sets), edit layers, edit budget)
  Plan.new(
    splitter.items,
    splitter.places,
    whole,
    layers,
    proof_only(links),
    proof_only(found.sets),
  )
}

// The sets that have been met. For each size below `open`, which are those that haven't been split
// yet, it has each set's slot.
type Found { slots: List<Map<List<u64>, u32>>, sets: ProofOnly<Sets>, open: ProofOnly<Int> }
  claim 0 <= @open <= @slots.size == @sets.size and 1 <= @sets.size <= (1 << 30) + 1
  claim are_sets(@sets)
  claim every size in 0..@open { has_slots(@slots[size].entry_list(), @sets[size]) }

fn Found.new(item_count: Size) -> Found {
  proved require item_count <= 1 << 30
  claim result.open == result.sets.size == item_count + 1

  Found {
    slots: List.filled_by(item_count + 1, _ => Map()),
    sets: proof_only(range_list(0, item_count + 1).map(_ => List<List<Int>>())),
    open: proof_only(item_count + 1),
  }
}

fn Found.id_of(
  edit self,
  set: [u64],
  members: ProofOnly<[Int]>,
  size: Size,
  edit budget: Budget,
) -> PartId {
  proved require stands_for(set, members) and is_set(members, @sets.size - 1)
  proved require size == members.size and size < @open
  claim @open == old @open and extends(@sets, old @sets, @open)
  claim if succeeds {
    is_known(@sets, result) and members_of(@sets, result) == members
  }

  budget.spend(link_steps + set.size)
  edit slots = @slots[size]
  next_slot = u32(slots.size)
  slot = slots.get_or_insert(set, next_slot)
  if slot == next_slot {
    @sets = proof_only(@sets.with_item_at(size, @sets[size] + [members]))
    is_paid_for = size == 1  // By `plan_of`.
    budget.spend(set.size * word_steps + if is_paid_for { 0 } else { part_steps })
  }

  proof place_sets.stands_for_one(set, members, @sets[size][slot])
  PartId { size: u32(size), slot }
}

fn Found.ids_of(edit self, parts: [List<Place>], edit budget: Budget) -> List<PartId> {
  proved require every part in parts { is_set(part, @sets.size - 1) and part.size < @open }
  claim @open == old @open and extends(@sets, old @sets, @open)
  claim if succeeds {
    all_known(@sets, result) and inner_of(@sets, result) == parts
  }

  var set = List<u64>(), ids = List<PartId>()
  ids.reserve(parts.size)
  for at, places in parts {
    invariant @open == old @open and extends(@sets, old @sets, @open)
    invariant ids.size == at
      and every i, id in ids { is_known(@sets, id) and members_of(@sets, id) == parts[i] }

    place_sets.pack(places, edit set)
    ids.push(@id_of(set, proof_only(places), places.size, edit budget))
  }

  ids
}

// Returns the choice of each of `firsts` from this set.
fn Found.choices_of(
  edit self,
  set: [u64],
  members: [Place],
  firsts: [Place],
  edit budget: Budget,
) -> List<Choice> {
  proved require stands_for(set, members)
    and is_set(members, @sets.size - 1)
    and members.size <= @open
  proved require every first in firsts { members.has(first) }
  claim @open == old @open and extends(@sets, old @sets, @open)
  claim if succeeds {
    firsts_of(result) == firsts and are_choices(@sets, members, result)
  }

  var rest = List<u64>(), choices = List<Choice>()
  choices.reserve(firsts.size)
  for at, first in firsts {
    invariant @open == old @open and extends(@sets, old @sets, @open)
    invariant firsts_of(choices) == firsts[..at] and are_choices(@sets, members, choices)

    place_sets.without(set, first, edit rest)
    proof place_sets.stands_for_rest(set, members, first, rest)
    id = @id_of(rest, proof_only(minus(members, first)), members.size - 1, edit budget)
    choices.push(Choice { first, rest: id })
  }

  choices
}

// Splits each set of the largest size that's left.
fn split_layer(
  size: Size,
  edit splitter: Splitter,
  edit found: Found,
  edit budget: Budget,
) -> List<Part> {
  spec links = old splitter.predecessors.links
  proved require found.open == size + 1 and found.sets.size == splitter.items.size + 1
  claim is_same_graph(splitter, old splitter)
  claim if succeeds {
    found.open == size and extends(found.sets, old found.sets, size)
  }

  claim if succeeds { is_layer(links, found.sets, size, result) }

  found.open = proof_only(size)
  sets = replace(edit found.slots[size], Map()).into_list()
  spec members = found.sets[size]
  var layer = List<Part>()
  for slot, (set, _) in take sets {
    invariant found.open == size
      and extends(found.sets, old found.sets, size)
      and layer.size == slot

    spec before = found.sets
    shape = shape_of(set, proof_only(members[slot]), edit splitter, edit found, edit budget)
    prove every i, part in layer { is_part(links, found.sets, members[i], part) } by {
      shape_is_kept(links, before, found.sets, size, members[i], part.shape)
    }

    layer.push(Part { set, shape, count: Nat.zero() })
  }

  layer
}

fn shape_of(
  set: [u64],
  wanted: ProofOnly<[Int]>,
  edit splitter: Splitter,
  edit found: Found,
  edit budget: Budget,
) -> Shape {
  spec links = old splitter.predecessors.links
  proved require stands_for(set, wanted) and is_set(wanted, splitter.items.size)
  proved require wanted.size == found.open and found.sets.size == splitter.items.size + 1
  claim is_same_graph(splitter, old splitter)
  claim found.open == old found.open and extends(found.sets, old found.sets, found.open)
  claim if succeeds { has_shape(links, found.sets, wanted, result) }

  var members = List<Place>()
  place_sets.unpack(set, edit members)
  proof place_sets.stands_for_one(set, members, wanted)
  if members.is_empty() { return :consecutive([]) }
  if members.size == 1 { return :single(members[0]) }

  budget.spend(splitter.work(members))
  match splitter.split(members) {
    :independent(parts) => {
      proof partitions.independent_count(links, members, parts)
      proof parts_are_smaller(members, parts)
      :independent(found.ids_of(parts, edit budget))
    }
    :consecutive(parts) => {
      proof partitions.consecutive_count(links, parts)
      :consecutive(found.ids_of(parts, edit budget))
    }
    :tangled(firsts) => :tangled(found.choices_of(set, members, firsts, edit budget))
  }
}
