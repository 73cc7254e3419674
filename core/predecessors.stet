// For each place, the places that have a link to it. A graph.Graph is laid out the same way, but
// doesn't claim to keep its edges free of repeats, and the proof of a split counts them.
import ./theory/lists { is_ascending }

pub type Predecessors {
  pub readonly place_count: Size,
  pub readonly links: ProofOnly<List<(Int, Int)>>,
  starts: List<Size>,
  sources: List<u32>,
}
  claim @place_count <= 1 << 30 and go_up(@links, @place_count)
  claim @starts.size == @place_count + 1 and @sources.size <= 1 << 30
  claim every place in 0..@place_count {
    @starts[place] <= @starts[place + 1] <= @sources.size
      and lead_to(@links, @sources[@starts[place]..@starts[place + 1]], place)
  }

// Every link leads from a place to a higher one.
pub spec fn go_up(links: [(Int, Int)], place_count: Int) -> Bool {
  every link in links { 0 <= link.0 < link.1 < place_count }
}

pub spec fn lead_to(links: [(Int, Int)], sources: [Int], place: Int) -> Bool {
  is_ascending(sources)
    and (every source in sources { links.has((source, place)) })
    and every link in links { link.1 != place or sources.has(link.0) }
}

internal fn Predecessors.new(place_count: Size, links: [(Int, Int)]) -> Predecessors {
  proved require place_count <= 1 << 30 and links.size <= 1 << 30 and go_up(links, place_count)
  claim result.place_count == place_count and result.links == links

  var flipped = links.map(link => (link.1, link.0))
  flipped.sort()
  flipped.dedup()
  prove every link in links { flipped.has((link.1, link.0)) }
  prove every pair in flipped { links.has((pair.1, pair.0)) }
  prove every j in 0..flipped.size {
    every i in 0..j {
      flipped[i].0 < flipped[j].0 or (flipped[i].0 == flipped[j].0 and flipped[i].1 < flipped[j].1)
    }
  }

  starts = List.filled_by(place_count + 1, place => first_to(flipped, place))
  sources = flipped.map(pair => u32(pair.1))
  prove every place in 0..place_count {
    starts[place] <= starts[place + 1] <= sources.size
      and lead_to(links, sources[starts[place]..starts[place + 1]], place)
  }

  Predecessors { place_count, links: proof_only(links), starts, sources }
}

// Returns where the links to this place begin.
fn first_to(flipped: [(Int, Int)], place: Int) -> Size {
  claim result <= flipped.size
  claim if flipped.is_partitioned(pair => pair.0 < place) {
    every at, pair in flipped { (pair.0 < place) == (at < result) }
  }

  flipped.partition_point(pair => pair.0 < place)
}

// A link that's repeated counts once.
pub fn Predecessors.link_count(self) -> Size {
  claim result <= 1 << 30

  @sources.size
}

internal inline fn Predecessors.of(self, place: u32) -> [u32] {
  proved require place < @place_count
  claim lead_to(@links, result, place) and result.size <= 1 << 30

  @sources[@starts[place]..@starts[place + 1]]
}
