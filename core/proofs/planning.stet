// What the search keeps true as it meets more sets.
part of planning

spec fn has_slots(entries: [MapEntry<List<u64>, u32>], layer: [List<Int>]) -> Bool {
  entries.size == layer.size
    and every slot, entry in entries { entry.value == slot and stands_for(entry.key, layer[slot]) }
}

spec fn is_same_graph(splitter: Splitter, before: Splitter) -> Bool {
  splitter.items == before.items
    and splitter.places == before.places
    and splitter.predecessors.links == before.predecessors.links
}

proof fn layer_is_kept(links: [(Int, Int)], before: Sets, sets: Sets, size: Int, layer: [Part]) {
  require extends(sets, before, size), is_layer(links, before, size, layer)
  claim is_layer(links, sets, size, layer)

  prove every slot, part in layer { has_shape(links, sets, before[size][slot], part.shape) } by {
    shape_is_kept(links, before, sets, size, before[size][slot], part.shape)
  }
}
