// Keeps a plan's parts, in a layer for each size. A run copies the plan to describe what it has
// left, so a copy shares the parts that counting found, and keeps those that it adds to itself.
import ./parts { Part, PartId }

// By size. Their slots follow those of the shared parts.
type Added = Map<u32, List<Part>>

pub type Layers {
  shared: Frozen<List<List<Part>>>,
  added: Added = Map(),
  pub readonly all: ProofOnly<List<List<Part>>>,  // Each layer, followed by what was added to it.
}
  claim are_stored(@all, @shared.value, @added)

spec fn are_stored(all: [List<Part>], shared: [List<Part>], added: Added) -> Bool {
  all.size == shared.size <= (1 << 30) + 1 and every size, layer in shared {
    all[size] == if added.get(u32(size)) is some(more) { layer + more } else { layer }
  }
}

internal fn Layers.new(take layers: List<List<Part>>) -> Layers {
  proved require layers.size <= (1 << 30) + 1
  claim result.all == old layers

  Layers { all: proof_only(layers), shared: Frozen.of(layers) }
}

internal fn Layers.add(edit self, size: u32, take part: Part) -> PartId {
  proved require size < @all.size
  claim result.size == size and result.slot == (old @all)[size].size
  claim @all == (old @all).with_item_at(size, (old @all)[size] + [old part])

  slot = @shared.value[size].size + (@added.get(size)?.size else 0)

  // 2^32 parts of one size would take hundreds of gigabytes. Planning has no room for more either.
  id = PartId { size, slot: u32.of(slot) else out_of_memory() }
  @all = proof_only(@all.with_item_at(size, @all[size] + [part]))
  @added.get_or_insert(size, []).push(part)
  id
}

pub inline fn Layers.view(self) -> View {
  claim result.all == @all

  View { shared: @shared.value, added: @added, all: @all }
}

// Looks up parts. It also reads layers that aren't shared yet, whose counts are being filled in.
pub type View {
  shared: [List<Part>],
  added: read Added,
  pub readonly all: ProofOnly<List<List<Part>>>,
}
  claim are_stored(@all, @shared, @added)

const nothing_added = Added()

internal inline fn View.of(layers: [List<Part>]) -> View {
  proved require layers.size <= (1 << 30) + 1
  claim result.all == layers

  View { shared: layers, added: nothing_added, all: proof_only(layers) }
}

internal inline fn View.part(self, id: PartId) -> read Part {
  proved require id.size < @all.size and id.slot < @all[id.size].size
  claim result == @all[id.size][id.slot]

  layer = @shared[id.size]
  if id.slot < layer.size { layer[id.slot] } else { @added[id.size][id.slot - layer.size] }
}
