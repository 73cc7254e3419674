// Types for the tests' generated parameters, which take their limits as arguments.
import ./graphs { Example, random_graph }

pub type Between<low, high> = Int where low <= it <= high

// A test that takes one of these is run on random graphs of up to this many items and edges.
pub data RandomGraph<max_items, max_edges> {
  seed: Int,
  item_count: Between<1, max_items>,
  edge_tries: Between<0, max_edges>,
}

pub fn RandomGraph.example(self) -> Example { random_graph(@seed, @item_count, @edge_tries) }
