// Paths of links between places. Every link leads to a higher place.
import ./listing { is_order }
import ./lists { position }

// The two are the same place, or a path leads from the first to the second.
pub spec fn leads_to(links: [(Int, Int)], a: Int, b: Int) -> Bool {
  claim not result or a <= b
  decreases max(b - a, 0)

  a == b or any last in a..b { links.has((last, b)) and leads_to(links, a, last) }
}

// A path of two links or more leads from the first to the second.
pub spec fn is_implied(links: [(Int, Int)], a: Int, b: Int) -> Bool {
  any last in a + 1..b { links.has((last, b)) and leads_to(links, a, last) }
}

pub spec fn is_direct(links: [(Int, Int)], a: Int, b: Int) -> Bool {
  links.has((a, b)) and not is_implied(links, a, b)
}

pub proof fn paths_join(links: [(Int, Int)], a: Int, b: Int, c: Int) {
  require leads_to(links, a, b), leads_to(links, b, c)
  claim leads_to(links, a, c)
  decreases c - b

  prove every last in b..c {
    if links.has((last, c)) and leads_to(links, b, last) { leads_to(links, a, last) }
  } by {
    paths_join(links, a, b, last)
  }
}

pub proof fn has_first_link(links: [(Int, Int)], a: Int, b: Int) {
  require leads_to(links, a, b), a != b
  claim any next in a + 1..b + 1 { links.has((a, next)) and leads_to(links, next, b) }
  decreases b - a

  prove every last in a..b {
    if links.has((last, b)) and leads_to(links, a, last) {
      any next in a + 1..b + 1 { links.has((a, next)) and leads_to(links, next, b) }
    }
  } by {
    if last != a { has_first_link(links, a, last) }
  }
}

// How many of the places below `end` lead to this one, or are it, and are counted.
pub spec fn ancestor_count(links: [(Int, Int)], is_counted: [Bool], place: Int, end: Int) -> Int {
  range_list(0, end)
    .count(other => (is_counted.get(other) else false) and leads_to(links, other, place))
}

pub proof fn none_lead_down(links: [(Int, Int)], is_counted: [Bool], place: Int, end: Int) {
  require 0 <= place < end
  claim ancestor_count(links, is_counted, place, end)
    == ancestor_count(links, is_counted, place, place + 1)
  decreases end

  if end > place + 1 { none_lead_down(links, is_counted, place, end - 1) }
}

// The direct links lead wherever all of them do.
pub proof fn direct_are_enough(links: [(Int, Int)], kept: [(Int, Int)], a: Int, b: Int) {
  require every link in links { is_implied(links, link.0, link.1) or kept.has(link) }
  require leads_to(links, a, b)
  claim leads_to(kept, a, b)
  decreases b - a

  prove every last in a + 1..b {
    if links.has((last, b)) and leads_to(links, a, last) { leads_to(kept, a, b) }
  } by {
    direct_are_enough(links, kept, a, last)
    direct_are_enough(links, kept, last, b)
    paths_join(kept, a, last, b)
  }
}

pub proof fn path_is_respected(links: [(Int, Int)], count: Int, order: [Int], a: Int, b: Int) {
  require is_order(links, range_list(0, count), order), 0 <= a < b < count, leads_to(links, a, b)
  claim position(order, a) < position(order, b)
  decreases b - a

  prove every last in a..b {
    if links.has((last, b)) and leads_to(links, a, last) { position(order, a) < position(order, b) }
  } by {
    if last != a { path_is_respected(links, count, order, a, last) }
  }
}
