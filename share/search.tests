import sim
import ./book { bound_at, numbered, some_book_obeys, somewhere }
import ./link { Distance, LeafId }
import ./placing { Placing }

// Adds each link that fits, and returns the impasses of the rest.
fn impasses(links: [Link]) -> List<Impasse> {
  var book = Book {}, accepted = List<Link>(), found = List<Impasse>()
  for link in links {
    var effort = Effort {}
    match fit(book, accepted, link, edit effort) {
      :found(layout) => {
        book = layout.book()
        accepted.push(link)
        expect book.bears_out(accepted)
      }
      :stuck(impasse) => found.push(impasse)
    }
  }

  found
}

test "two leaves that are joined don't fit in two gaps of one, but can interleave with them" {
  y_after_x = each(1, 2)
  links = numbered([(1, 2, 2), (2, 3, 2), (4, 5, y_after_x), (1, 4, somewhere), (5, 3, somewhere)])
  expect impasses(links).map(it => it.links) == if y_after_x == 1 { [Set.of(links)] } else { [] }
}

// Leaves 1 and 2 are some way apart, and most of the others lie between them. So these often run
// out of room, which links that are drawn evenly seldom do.
pub fn any_tight_links() -> List<Link> {
  leaf_count = 4 + Sim.below(4)
  var rows: List<(LeafId, LeafId, Distance?)> = [(1, 2, Distance.of(leaf_count - 2 + Sim.below(3)))]
  for leaf in 3..=leaf_count {
    if Sim.below(6) > 0 { rows.push((1, leaf, somewhere)) }
    if Sim.below(6) > 0 { rows.push((leaf, 2, somewhere)) }
  }

  for _ in 0..2 + Sim.below(6) {
    earlier = Sim.below(leaf_count)
    later = (earlier + 1 + Sim.below(leaf_count - 1)) % leaf_count
    rows.push((earlier + 1, later + 1, Distance.of(Sim.below(4))))
  }

  numbered(List.filled_by(rows.size, _ => rows.swap_remove(Sim.below(rows.size))))
}

test "it finds a book just when the model does" (_seed: u8) {
  var book = Book {}, accepted = List<Link>()
  for link in any_tight_links() {
    var effort = Effort {}
    match fit(book, accepted, link, edit effort) {
      :found(layout) => {
        book = layout.book()
        accepted.push(link)
        expect book.bears_out(accepted) and some_book_obeys(accepted)
      }
      :stuck(impasse) => {
        expect impasse.links.all(it => it == link or accepted.has(it))
        expect not some_book_obeys(impasse.links.keys())
      }
    }
  }
}

// The search only packs a knot that's much larger than the model can try.
test "packing finds a book just when the model does" (_seed: u8) {
  var knot = Graph(), effort = Effort {}
  for link in any_knot() { knot.add(link) }
  puzzle = Puzzle.of(knot, edit effort) else panic("the distances agree")
  match puzzle.solve(edit effort) {
    :folios(folios) => expect Book { folios }.bears_out(knot.links)
    :stuck(_) => expect not some_book_obeys(knot.links)
  }
}

// Leaves 3 to 9 are between 1 and 2. Each link is true of some folios, but leaves may share those.
fn any_knot() -> List<Link> {
  loop {
    width = 7 + Sim.below(3)
    folios = [0, width] + List.filled_by(7, _ => 1 + Sim.below(width - 1))
    var rows = filled_gap(Distance(width), 7)
    for _ in 0..Sim.below(12) {
      (a, b) = (Sim.below(9), Sim.below(9))
      if folios[a] >= folios[b] { continue }
      rows.push(
        (a + 1, b + 1, if Sim.below(3) > 0 { Distance.of(folios[b] - folios[a]) } else { none })
      )
    }

    links = numbered(rows)
    if Placing.of(links.filter(it => it.is_distance())) is not none { return links }
  }
}

test "a book's folios stay small, however often its leaves are moved" {
  var book = bound_at([0, 5_000, 1, 5_001])
  distances = numbered([(1, 2, 5_000), (3, 4, 5_000)])
  for i in 0..200 {
    var effort = Effort {}
    link = Link { id: 3, earlier: 2 + 2 * (i % 2), later: 3 - 2 * (i % 2), distance: none }
    :found(layout) = fit(book, distances, link, edit effort) else never
    book = layout.book()
    expect book.folios.all((_, folio) => 1 <= folio <= 10_002)
  }
}

// Leaf 2 is `distance` after leaf 1, and the next `count` leaves are somewhere between them.
pub fn filled_gap(distance: Distance, count: Int) -> List<(LeafId, LeafId, Distance?)> {
  var rows: List<(LeafId, LeafId, Distance?)> = [(1, 2, distance)]
  for leaf in 3..3 + count { rows.extend([(1, leaf, somewhere), (leaf, 2, somewhere)]) }
  rows
}

test "forty loose leaves fit in a gap of forty, and one more is seen not to" {
  [impasse] = impasses(numbered(filled_gap(41, 41))) else never
  expect impasse.why is :crowd(leaves, 40) and leaves.size == 41
}

test "the room in a gap is counted even if other runs are nearer to the new link" {
  // Leaves 50 and 51 are a run with a gap, and the last link squeezes that into the other gap.
  var rows = filled_gap(31, 29)
  rows.extend([(50, 51, 2), (1, 50, somewhere), (52, 2, 1), (51, 52, somewhere)])
  [impasse] = impasses(numbered(rows)) else never
  expect impasse.why is :crowd(_, 30)
}

test "a new leaf gets a folio of its own, whatever numbers the book has used" {
  first = each(-2, -1, 0, 1)
  links = numbered([(1, 2, 1), (2, 3, 1), (4, 5, somewhere)])
  var effort = Effort {}
  :found(layout) =
    fit(bound_at([first, first + 1, first + 2]), links[..2], links[2], edit effort) else never
  expect layout.book().bears_out(links)
}
