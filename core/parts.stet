// A *part* is a set of places, with how it splits into smaller parts and how many orders it has.
part proofs/parts

import big { Nat }
import ./place_sets { stands_for }
import ./splitting { Place, is_set }
import ./theory/factorials { product }
import ./theory/listing { ways }
import ./theory/lists { minus }
import ./theory/partitions

// A part's number of items, and its position among the parts of that size.
pub data PartId { size: u32, slot: u32 }

// An item that can finish first, and what's left after it.
pub data Choice { first: Place, rest: PartId }

pub type Shape =
  | single(Place)
  | independent(List<PartId>)
  | consecutive(List<PartId>)
  | tangled(List<Choice>)

pub data Part { set: List<u64>, shape: Shape, count: Nat }

// For each size and slot, the places in that part.
pub type Sets = List<List<List<Int>>>

pub spec fn parts_in(shape: Shape) -> [PartId] {
  match shape {
    :single(_) => []
    :independent(parts) | :consecutive(parts) => parts
    :tangled(choices) => choices.map(choice => choice.rest)
  }
}

pub fn sizes_of(parts: [PartId]) -> List<Size> { parts.map(id => Size(id.size)) }
