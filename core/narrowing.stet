// Turns a copy of a plan into a plan of what a run has left. The run adds a part for what's left of
// each one that it has begun, and then narrows the copy to what's left of the whole.
part of plan

// Adds a part that splits into some that the plan has.
internal fn Plan.add_split(
  edit self,
  members: [Place],
  take parts: List<PartId>,
  is_independent: Bool,
) -> PartId {
  spec wanted = split_of(old parts, is_independent)
  proved require is_set(members, @items.size) and has_shape(@links, @sets, members, wanted)
  claim @builds_on(old self)
  claim @knows(result) and @members(result) == members and @shape(result) == wanted

  proof split_fits(self, members, parts, is_independent)
  var set = List<u64>(), unused = Budget.new(0)
  place_sets.pack(members, edit set)
  count = part_counts.of_split(
    proof_only(@links),
    @sets,
    proof_only(members),
    @layers.view(),
    parts,
    is_independent,
    is_charged: false,
    edit unused,
  ) catch _ {
    never
  }

  shape: Shape = if is_independent { :independent(parts) } else { :consecutive(parts) }
  @add(proof_only(members), u32(members.size), Part { set, shape, count })
}

fn Plan.add(edit self, members: ProofOnly<[Int]>, size: u32, take part: Part) -> PartId {
  proved require size == members.size and size <= @items.size and is_set(members, @items.size)
  proved require is_part(@links, @sets, members, part)
    and part.count.value() == ways(@links, members)
  claim @builds_on(old self)
  claim @knows(result) and @members(result) == members and @shape(result) == (old part).shape

  proof part_is_added(@links, @sets, @layers.all, @items.size, members, part)
  @sets = proof_only(@sets.with_item_at(size, @sets[size] + [members]))
  @layers.add(size, part)
}

// Makes this a plan of just that part's items.
internal fn Plan.narrow_to(edit self, id: PartId) {
  proved require @knows(id)
  claim @builds_on(old self) and @whole == id and @sets == old @sets
  claim every each: PartId { @shape(each) == (old self).shape(each) }

  @whole = id
}
