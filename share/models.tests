// Slow, plain models of the rules, which tests compare the code with. They share nothing with the
// code, so that one slip can't change both.
import ./examples { LinkRow, numbered, somewhere }
import ./link { LeafId, Link }

// Adds up distances until it learns no more, and returns how far each leaf is from each other. It's
// none if the links are contradictory.
pub fn deduce(links: [Link]) -> Map<(LeafId, LeafId), Int>? {
  var known = Map<(LeafId, LeafId), Int>(), news = List<(LeafId, LeafId, Int)>()
  for link in links { news.push((link.earlier, link.later, link.least())) }
  while news.pop() is some((from, to, distance)) {
    if (from == to) != (distance == 0) { return none }
    if known.get((from, to)) is some(found) {
      if found != distance { return none }
      continue
    }

    known[(from, to)] = distance
    news.push((to, from, -distance))
    for (start, end), further in known {
      if start == to { news.push((from, end, distance + further)) }
      if end == from { news.push((start, to, further + distance)) }
    }
  }

  known
}

// Takes steps forward until it finds no more pairs of leaves that they lead between.
pub fn forward_pairs(links: [Link]) -> Set<(LeafId, LeafId)> {
  known = deduce(links.filter(it => it.distance is not none)) else panic("they agree")
  var pairs = Set.of(links.map(it => (it.earlier, it.later)))
  for pair, distance in known {
    if distance > 0 { pairs.add(pair) }
  }

  loop {
    before = pairs.keys()
    for (a, b) in before {
      for (c, d) in before {
        if b == c { pairs.add((a, d)) }
      }
    }

    if pairs.size == before.size { return pairs }
  }
}

// Whether some book obeys the links, with each leaf in one position and no two in the same. It
// fills a book from the front, trying each leaf or a lost one in each position.
pub fn some_book_obeys(links: [Link]) -> Bool {
  leaves = Set.of(links.flat_map(link => [link.earlier, link.later])).keys()
  var bound = List<LeafId?>()
  can_finish(edit bound, leaves, links)
}

fn can_finish(edit bound: List<LeafId?>, unbound: [LeafId], links: [Link]) -> Bool {
  if unbound.is_empty() { return true }
  pending = links.filter(it => not unbound.has(it.earlier) and unbound.has(it.later))
  due = pending.filter_map(it => some((try bound.find(it.earlier)) + (try it.distance)))
  if due.any(position => position < bound.size) { return false }
  for leaf in unbound {
    may_be_next = links.all(
      it => it.later != leaf or match bound.find(it.earlier) {
        none => false
        some(position) => it.distance is none or it.distance == bound.size - position
      }
    )

    if not may_be_next { continue }
    bound.push(leaf)
    if can_finish(edit bound, unbound.filter(it => it != leaf), links) { return true }
    _ = bound.pop()
  }

  // A lost leaf is only of use if some distance reaches past it.
  if due.is_empty() { return false }
  bound.push(none)
  if can_finish(edit bound, unbound, links) { return true }
  _ = bound.pop()
  false
}

test "the model lets runs interleave, but not go in a circle or overfill a gap" {
  y_after_x = each(1, 2)
  rows: List<LinkRow> = [
    (1, 2, 2),
    (2, 3, 2),
    (4, 5, y_after_x),
    (1, 4, somewhere),
    (5, 3, somewhere),
  ]
  expect some_book_obeys(numbered(rows)) == (y_after_x == 2)
  expect not some_book_obeys(numbered([(1, 2, somewhere), (2, 1, somewhere)]))
}
