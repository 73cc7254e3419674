// Works out each place's *ancestors*, which are itself and the places that lead to it. A table of
// every pair would take memory that grows as the square of the graph, so this passes over the graph
// once for each block of places.
import ./predecessors { Predecessors }
import ./rows { Row, block_size, holds }
import ./theory/lists
import ./theory/paths { ancestor_count, is_direct, leads_to }

// The row has just those of the block's places that lead to this one, or are it.
spec fn is_row_of(links: [(Int, Int)], start: Int, row: Row, place: Int) -> Bool {
  every bit in 0..block_size { holds(row, bit) == leads_to(links, start + bit, place) }
}

spec fn are_rows(links: [(Int, Int)], start: Int, table: [Row], end: Int) -> Bool {
  0 <= start
    and end <= table.size
    and every place in start..end { is_row_of(links, start, table[place], place) }
}

// Fills in the rows for the block that begins at `start`. It leads to no lower place, so their rows
// are left as they were.
simd fn fill_rows(predecessors: Predecessors, start: Size, edit table: [Row]) {
  spec links = predecessors.links
  proved require table.size == predecessors.place_count
  claim are_rows(links, start, table, table.size)

  for place in start..table.size {
    invariant are_rows(links, start, table, min(place, table.size))

    befores = predecessors.of(u32(place))
    var row = rows.empty()
    for done, before in befores {
      invariant every bit in 0..block_size {
        holds(row, bit) == any i in 0..done { leads_to(links, start + bit, befores[i]) }
      }

      if before >= start { rows.add_all(edit row, table[before]) }
    }

    table[place] = row
    if place - start < block_size { rows.add(edit table[place], place - start) }
  }
}

// For each place, returns how many of its ancestors are counted.
internal fn count_each(predecessors: Predecessors, is_counted: [Bool]) -> List<Int> {
  spec links = predecessors.links
  proved require is_counted.size == predecessors.place_count
  claim result.size == is_counted.size
  claim every place, count in result {
    0 <= count <= 1 << 31 and count == ancestor_count(links, is_counted, place, place + 1)
  }

  var table = List.filled(is_counted.size, rows.empty()), counts = List.filled(is_counted.size, 0)
  for block in 0..table.size.ceil_div(block_size) {
    // Each block adds its own places to every count.
    invariant are_counts(links, is_counted, counts, block * block_size)

    start = block * block_size
    fill_rows(predecessors, start, edit table)
    add_counts(proof_only(links), is_counted, start, table, edit counts)
  }

  counts
}

// Each count covers the places below `end`.
spec fn are_counts(links: [(Int, Int)], is_counted: [Bool], counts: [Int], end: Int) -> Bool {
  every place, count in counts {
    0 <= count <= end and count == ancestor_count(links, is_counted, place, min(end, place + 1))
  }
}

simd fn add_counts(
  links: ProofOnly<[(Int, Int)]>,
  is_counted: [Bool],
  start: Size,
  table: [Row],
  edit counts: [Int],
) {
  proved require start < table.size <= 1 << 30 and table.size == counts.size == is_counted.size
  proved require are_rows(links, start, table, table.size)
    and are_counts(links, is_counted, counts, start)
  claim are_counts(links, is_counted, counts, start + block_size)

  var counted = rows.empty()
  for bit in 0..min(block_size, is_counted.size - start) {
    if is_counted[start + bit] { rows.add(edit counted, bit) }
  }

  for place in start..counts.size {
    proof one_more_block(links, is_counted, start, table[place], counted, place)
    counts[place] += rows.count_common(table[place], counted)
  }
}

proof fn one_more_block(
  links: [(Int, Int)],
  is_counted: [Bool],
  start: Int,
  row: Row,
  counted: Row,
  place: Int,
) {
  require 0 <= start <= place, is_row_of(links, start, row, place)
  require every bit in 0..block_size {
    holds(counted, bit) == (is_counted.get(start + bit) else false)
  }

  claim ancestor_count(links, is_counted, place, min(start + block_size, place + 1))
    == ancestor_count(links, is_counted, place, start)
      + range_list(0, block_size).count(bit => holds(row, bit) and holds(counted, bit))

  lists.count_further(
    start,
    block_size,
    other => (is_counted.get(other) else false) and leads_to(links, other, place),
    bit => holds(row, bit) and holds(counted, bit),
  )

  if place < start + block_size {
    paths.none_lead_down(links, is_counted, place, start + block_size)
  }
}

// Leaves only the links that no longer path implies. Those depend on nothing but the paths.
pub fn drop_implied(edit predecessors: Predecessors) {
  spec links = (old predecessors).links
  claim predecessors.place_count == old predecessors.place_count
  claim every link in predecessors.links { links.has(link) }
  claim every link in links { leads_to(predecessors.links, link.0, link.1) }

  direct = direct_links(predecessors)
  if direct.size < predecessors.link_count() {
    prove every link in links { leads_to(direct, link.0, link.1) } by {
      paths.direct_are_enough(links, direct, link.0, link.1)
    }

    predecessors = Predecessors.new(predecessors.place_count, direct)
  }
}

fn direct_links(predecessors: Predecessors) -> List<(Int, Int)> {
  spec links = predecessors.links
  claim every link in result { is_direct(links, link.0, link.1) }
  claim every link in links { not is_direct(links, link.0, link.1) or result.has(link) }

  var table = List.filled(predecessors.place_count, rows.empty()), direct = List<(Int, Int)>()
  for block in 0..table.size.ceil_div(block_size) {
    start = block * block_size
    fill_rows(predecessors, start, edit table)
    for place in reverse start..table.size {
      add_direct(predecessors, start, table, u32(place), edit direct)
    }
  }

  direct
}

// These are direct links. They include all that leave a place below the block, and those from the
// block to `place` or a higher one.
spec fn are_found(links: [(Int, Int)], found: [(Int, Int)], start: Int, place: Int) -> Bool {
  (every link in found { is_direct(links, link.0, link.1) }) and every link in links {
    is_due = link.0 < start or (link.0 < start + block_size and link.1 >= place)
    not is_due or not is_direct(links, link.0, link.1) or found.has(link)
  }
}

// Adds the direct links from the block to this place.
inline fn add_direct(
  predecessors: Predecessors,
  start: Size,
  table: [Row],
  place: u32,
  edit direct: List<(Int, Int)>,
) {
  spec links = predecessors.links
  proved require place < table.size == predecessors.place_count
  proved require are_rows(links, start, table, table.size)
  proved require are_found(links, direct, start, place + 1)
  claim are_found(links, direct, start, place)

  // A link is implied if its source leads to a higher one of the place's predecessors.
  befores = predecessors.of(place)
  var implied = rows.empty()
  for at, before in reverse befores {
    invariant every bit in 0..block_size {
      holds(implied, bit) == any i in at..befores.size { leads_to(links, start + bit, befores[i]) }
    }

    invariant are_found(links, direct, start, place + 1)
    invariant every i in at..befores.size {
      befores[i] >= start + block_size
        or not is_direct(links, befores[i], place)
        or direct.has((Int(befores[i]), Int(place)))
    }

    if before < start { break }
    if before - start < block_size and not rows.has(implied, before - start) {
      direct.push((Int(before), Int(place)))
    }

    rows.add_all(edit implied, table[before])
  }
}
