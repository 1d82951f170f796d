import ./link { Distance }

pub const somewhere: Distance? = none

// Numbers the links from 1.
pub fn numbered(rows: [(LeafId, LeafId, Distance?)]) -> List<Link> {
  List.filled_by(rows.size, i => Link {
    id: i + 1,
    earlier: rows[i].0,
    later: rows[i].1,
    distance: rows[i].2,
  })
}

// Leaf 1 is at the first of these folios, and so on.
pub fn bound_at(folios: [Int]) -> Book {
  var book = Book {}
  for i, folio in folios { book.folios[i + 1] = folio }
  book
}

test "a book bears claims out if it obeys them all, with no two leaves in one position" {
  links = numbered([(1, 2, 2), (2, 3, somewhere)])
  expect bound_at([0, 2, each(3, 9_000)]).bears_out(links)
  expect not bound_at([0, 2, 1]).bears_out(links)
  expect not bound_at([0, 3, 4]).bears_out(links)
  expect not bound_at([0, 2]).bears_out(links)
  expect not bound_at([0, 2, 3, 3]).bears_out(links)
}

// ## A slow model

// Whether some book obeys the links, from the ticket's words. It shares nothing with the code, and
// fills a book from the front, trying each leaf or a lost one in each position.
pub fn some_book_obeys(links: [Link]) -> Bool {
  leaves = Set.of(links.flat_map(link => [link.earlier, link.later])).keys()
  var bound = List<LeafId?>()
  can_finish(edit bound, leaves, links)
}

fn can_finish(edit bound: List<LeafId?>, unbound: [LeafId], links: [Link]) -> Bool {
  if unbound.is_empty() { return true }
  pending = links.filter(it => not unbound.has(it.earlier) and unbound.has(it.later))
  due = pending.filter_map(it => some((try bound.find(it.earlier)) + (try it.distance)))
  if due.any(position => position < bound.size) { return false }
  for leaf in unbound {
    may_be_next = links.all(
      it => it.later != leaf or match bound.find(it.earlier) {
        none => false
        some(position) => it.distance is none or it.distance == bound.size - position
      }
    )

    if not may_be_next { continue }
    bound.push(leaf)
    if can_finish(edit bound, unbound.filter(it => it != leaf), links) { return true }
    _ = bound.pop()
  }

  // A lost leaf is only of use if some distance reaches past it.
  if due.is_empty() { return false }
  bound.push(none)
  if can_finish(edit bound, unbound, links) { return true }
  _ = bound.pop()
  false
}

test "the model lets runs interleave, but not go in a circle or overfill a gap" {
  y_after_x = each(1, 2)
  rows: List<(LeafId, LeafId, Distance?)> = [
    (1, 2, 2),
    (2, 3, 2),
    (4, 5, y_after_x),
    (1, 4, somewhere),
    (5, 3, somewhere),
  ]
  expect some_book_obeys(numbered(rows)) == (y_after_x == 2)
  expect not some_book_obeys(numbered([(1, 2, somewhere), (2, 1, somewhere)]))
}
