// Works out how many orders a graph has, and keeps a record of how they arise.
//
// The graph is split into parts, and those into smaller ones. Where a part won't split, each item
// that could finish first leaves a smaller part, which may split again. Each set of items is only
// worked on once, however many ways lead to it. Nothing here recurses, since a part can be nested
// as deeply as the graph has items.
import big { Nat }
import ./budget { Budget, OverBudget }
import ./exact
import ./place_sets
import ./precedence { Precedence }
import ./shuffles
import ./splitting { Place, Splitter }

// What the budget is charged for keeping a part, a word of a set or a count, and a link to a part.
const part_steps = 200
const word_steps = 8
const link_steps = 16

// A part's number of items, and its position among the parts of that size.
pub data PartId { size: u32, slot: u32 }

// An item that can finish first, and what's left after it.
pub data Choice { first: Place, rest: PartId }

pub type Shape =
  | single(Place)
  | independent(List<PartId>)
  | consecutive(List<PartId>)
  | tangled(List<Choice>)

pub data Part { set: List<u64>, shape: Shape, count: Nat }

pub type Plan {
  pub readonly items: List<Int>,     // The item at each place.
  pub readonly places: List<Place>,  // The place of each item.
  pub readonly whole: PartId,
  layers: List<List<Part>>,  // By size. A part only refers to smaller ones.
}

pub fn Plan.new(rules: Precedence, edit budget: Budget) -> Plan fails OverBudget {
  var splitter = Splitter.new(rules), found = Found.new(rules.item_count), set = List<u64>()
  place_sets.pack(List.filled_by(rules.item_count, place => u32(place)), edit set)
  whole = found.id_of(set, rules.item_count, edit budget)

  // The parts are found from the largest to the smallest, and then counted the other way.
  var layers = List.filled_by(rules.item_count + 1, _ => List<Part>())
  for size in reverse 0..layers.size {
    for (part_set, _) in take replace(edit found.slots[size], Map()).into_list() {
      shape = shape_of(part_set, edit splitter, edit found, edit budget)
      layers[size].push(Part { set: part_set, shape, count: Nat.zero() })
    }
  }

  var plan = Plan { items: splitter.items, places: splitter.places, whole, layers }
  for size in 0..plan.layers.size {
    for slot in 0..plan.layers[size].size {
      plan.layers[size][slot].count = plan.count_of(plan.layers[size][slot].shape, edit budget)
    }
  }

  plan
}

pub fn Plan.part(self, id: PartId) -> read Part { @layers[id.size][id.slot] }

pub fn Plan.has(self, id: PartId, place: Place) -> Bool { place_sets.has(@part(id).set, place) }

// Returns the position of the part that has this place.
pub fn Plan.holder(self, parts: [PartId], place: Place) -> Size {
  parts.find_where(id => @has(id, place)) else panic("one of the parts has the place")
}

// Returns `starts` and the parts inside them that have all of these places, smallest first.
pub fn Plan.parts_with(
  self,
  places: [Place],
  starts: [PartId],
  edit budget: Budget,
) -> List<PartId> {
  var seen = Set.of(starts), found = seen.keys(), done = 0
  while done < found.size {
    inner = @part(found[done]).shape.inner_parts()
    budget.spend(part_steps + inner.size * link_steps)
    for id in inner {
      if places.all(place => @has(id, place)) and seen.add(id) { found.push(id) }
    }

    done += 1
  }

  found.sort_by_int(id => id.size)
  found
}

fn Shape.inner_parts(self) -> List<PartId> {
  match self {
    :single(_) => []
    :independent(parts) | :consecutive(parts) => parts
    :tangled(choices) => choices.map(choice => choice.rest)
  }
}

pub fn sizes_of(parts: [PartId]) -> List<Size> { parts.map(id => Size(id.size)) }

// The sets that have been met but not yet split. For each size, it has each set's slot.
type Found { slots: List<Map<List<u64>, u32>> }

fn Found.new(item_count: Size) -> Found {
  Found { slots: List.filled_by(item_count + 1, _ => Map()) }
}

fn Found.id_of(edit self, set: [u64], size: Size, edit budget: Budget) -> PartId {
  budget.spend(link_steps + set.size)
  edit slots = @slots[size]
  next_slot = u32(slots.size)
  slot = slots.get_or_insert(set, next_slot)
  if slot == next_slot { budget.spend(part_steps + set.size * word_steps) }
  PartId { size: u32(size), slot }
}

fn Found.ids_of(edit self, parts: [List<Place>], edit budget: Budget) -> List<PartId> {
  var set = List<u64>()
  parts.map(places => {
    place_sets.pack(places, edit set)
    @id_of(set, places.size, edit budget)
  })
}

fn shape_of(set: [u64], edit splitter: Splitter, edit found: Found, edit budget: Budget) -> Shape {
  var members = List<Place>()
  place_sets.unpack(set, edit members)
  if members.is_empty() { return :consecutive([]) }
  if members.size == 1 { return :single(members[0]) }

  budget.spend(splitter.work(members))
  match splitter.split(members) {
    :independent(parts) => :independent(found.ids_of(parts, edit budget))
    :consecutive(parts) => :consecutive(found.ids_of(parts, edit budget))
    :tangled(firsts) => {
      var rest = List<u64>()
      :tangled(firsts.map(first => {
        place_sets.without(set, first, edit rest)
        Choice { first, rest: found.id_of(rest, members.size - 1, edit budget) }
      }))
    }
  }
}

// The parts that the shape refers to have to have been counted.
fn Plan.count_of(self, shape: Shape, edit budget: Budget) -> Nat {
  count = match shape {
    :single(_) => exact.of(1)
    :consecutive(parts) => @times_counts(exact.of(1), parts, edit budget)
    :independent(parts) => {
      sizes = sizes_of(parts)
      budget.spend(shuffles.work(sizes))
      @times_counts(shuffles.count(sizes), parts, edit budget)
    }
    :tangled(choices) => {
      var total = Nat.zero()
      for choice in choices { total = total.add(@part(choice.rest).count) }
      budget.spend(choices.size * total.limbs.size)
      total
    }
  }

  budget.spend(count.limbs.size * word_steps)
  count
}

fn Plan.times_counts(self, take start: Nat, parts: [PartId], edit budget: Budget) -> Nat {
  var product = start
  for id in parts {
    if id.size == 1 { continue }
    factor = @part(id).count
    budget.spend(product.limbs.size * factor.limbs.size)
    product = product.mul(factor)
  }

  product
}
