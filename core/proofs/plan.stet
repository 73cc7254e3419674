// What a plan's claims say about its parts.
part of plan

// This plan is of the same graph as that one, and has all of its parts.
pub spec fn Plan.builds_on(self, other: Plan) -> Bool {
  @items == other.items and @places == other.places and @links == other.links and every id: PartId {
    not other.knows(id)
      or (@knows(id) and @members(id) == other.members(id) and @shape(id) == other.shape(id))
  }
}

proof fn split_fits(plan: Plan, members: [Int], parts: [PartId], is_independent: Bool) {
  require is_set(members, plan.items.size), parts.size <= Size.max_items()
  require has_shape(plan.links, plan.sets, members, split_of(parts, is_independent))
  claim members.size <= plan.items.size and plan.sets.size == plan.items.size + 1
  claim are_sets(plan.sets)
    and are_counted_below(plan.links, plan.sets, plan.layers.all, members.size)

  splitting.set_size(members, plan.items.size)
}

// What the plan's claims say about one of its parts.
pub proof fn Plan.describe(self, id: PartId) {
  require @knows(id)
  claim @members(id).size == id.size <= @items.size and is_set(@members(id), @items.size)
  claim listing.respects(@links, @members(id)) and @count(id) >= 1
  claim has_shape(@links, @sets, @members(id), @shape(id))
  claim every other: PartId { not @knows(other) or @members(other).size == other.size }

  listing.has_an_order(@links, @members(id))
}

pub proof fn Plan.inner_parts_are_smaller(self, id: PartId) {
  require @knows(id)
  claim every inner in parts_in(@shape(id)) { @knows(inner) and inner.size < id.size }

  @describe(id)
}

pub spec fn Plan.is_split(self, id: PartId, parts: [PartId]) -> Bool {
  @knows(id)
    and (@shape(id) is :independent(_) or @shape(id) is :consecutive(_))
    and parts == parts_in(@shape(id))
}

// Spells out how a part splits.
pub proof fn Plan.describe_split(self, id: PartId, parts: [PartId]) {
  require @is_split(id, parts)

  spec inner = @inner(parts)
  claim all_known(@sets, parts) and every at, each in parts { inner[at].size == each.size }
  claim partitions.is_partition(@members(id), inner) and partitions.sizes_of(inner).sum() == id.size
  claim if @shape(id) is :independent(_) {
    partitions.are_independent(@links, @members(id), inner)
  } else {
    partitions.are_consecutive(@links, inner) and partitions.joined(inner) == @members(id)
  }

  @describe(id)
  count_by_shape(@links, @sets, @members(id), @shape(id))
}

pub proof fn Plan.describe_choices(self, id: PartId, choices: [Choice]) {
  require @knows(id), @shape(id) is :tangled(all) and all == choices
  claim @members(id).size == id.size and 2 <= id.size <= 1 << 30 and lists.is_distinct(@members(id))
  claim listing.are_firsts(@links, @members(id), firsts_of(choices))
  claim are_choices(@sets, @members(id), choices)
  claim every choice in choices {
    @members(choice.rest).size == id.size - 1 and lists.is_distinct(@members(choice.rest))
  }

  @describe(id)
  prove every choice in choices {
    @members(choice.rest).size == id.size - 1 and lists.is_distinct(@members(choice.rest))
  } by {
    lists.minus_is_distinct(@members(id), choice.first)
  }
}
