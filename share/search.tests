import sim
import ./examples { any_tight_links, between_ends, bound_at, numbered, somewhere }
import ./impasse { Impasse }
import ./link { Distance }
import ./models { some_book_obeys }
import ./placing { Placing }

// Adds each link that fits, and returns the impasses of the rest.
fn impasses(links: [Link]) -> List<Impasse> {
  var book = Book {}, accepted = List<Link>(), found = List<Impasse>()
  for link in links {
    var effort = Effort {}
    match fit(book, accepted, link, edit effort) {
      :found(unbound) => {
        book = unbound.bound()
        accepted.push(link)
        expect book.bears_out(accepted)
      }
      :stuck(impasse) => found.push(impasse)
    }
  }

  found
}

test "two leaves that are joined don't fit in two gaps of one, but can interleave with them" {
  y_after_x = each(1, 2)
  links = numbered([(1, 2, 2), (2, 3, 2), (4, 5, y_after_x), (1, 4, somewhere), (5, 3, somewhere)])
  expect impasses(links).map(it => it.links) == if y_after_x == 1 { [Set.of(links)] } else { [] }
}

test "it finds a book just when the model does" (_seed: u8) {
  var book = Book {}, accepted = List<Link>()
  for link in any_tight_links() {
    var effort = Effort {}
    match fit(book, accepted, link, edit effort) {
      :found(unbound) => {
        book = unbound.bound()
        accepted.push(link)
        expect book.bears_out(accepted) and some_book_obeys(accepted)
      }
      :stuck(impasse) => {
        expect impasse.links.all(it => it == link or accepted.has(it))
        expect not some_book_obeys(impasse.links.keys())
      }
    }
  }
}

// The search only packs a knot that's much larger than the model can try.
test "packing finds a book just when the model does" (_seed: u8) {
  var knot = LeafGraph(), effort = Effort {}
  for link in any_knot() { knot.add(link) }
  puzzle = Puzzle.of(knot, edit effort) else panic("the distances agree")
  match puzzle.solve(edit effort) {
    :found(folios) => expect Book { folios }.bears_out(knot.links)
    :stuck(_) => expect not some_book_obeys(knot.links)
  }
}

// Leaves 3 to 9 are between 1 and 2. Each link is true of some folios, but leaves may share those.
fn any_knot() -> List<Link> {
  loop {
    width = 7 + Sim.below(3)
    folios = [0, width] + List.filled_by(7, _ => 1 + Sim.below(width - 1))
    var rows = between_ends([width - 1], [1].repeat(7))
    for _ in 0..Sim.below(12) {
      (a, b) = (Sim.below(9), Sim.below(9))
      if folios[a] >= folios[b] { continue }
      rows.push(
        (a + 1, b + 1, if Sim.below(3) > 0 { Distance.of(folios[b] - folios[a]) } else { none })
      )
    }

    links = numbered(rows)
    if Placing.of(links.filter(it => it.is_distance())) is not none { return links }
  }
}

test "a book's folios stay small, however often its leaves are moved" {
  var book = bound_at([0, 5_000, 1, 5_001])
  distances = numbered([(1, 2, 5_000), (3, 4, 5_000)])
  for i in 0..200 {
    var effort = Effort {}
    link = Link { id: 3, earlier: 2 + 2 * (i % 2), later: 3 - 2 * (i % 2), distance: none }
    :found(unbound) = fit(book, distances, link, edit effort) else never
    book = unbound.bound()
    expect book.folios.all((_, folio) => 1 <= folio <= 10_002)
  }
}

test "forty loose leaves fit in a gap of forty, and one more is seen not to" {
  [impasse] = impasses(numbered(between_ends([40], [1].repeat(41)))) else never
  expect impasse.why is :crowd(leaves, 40) and leaves.size == 41
}

test "the room in a gap is counted even if other runs are nearer to the new link" {
  // Leaves 50 and 51 are a run with a gap, and the last link squeezes that into the other gap.
  var rows = between_ends([30], [1].repeat(29))
  rows.extend([(50, 51, 2), (1, 50, somewhere), (52, 2, 1), (51, 52, somewhere)])
  [impasse] = impasses(numbered(rows)) else never
  expect impasse.why is :crowd(_, 30)
}

test "a new leaf gets a folio of its own, whatever numbers the book has used" {
  first = each(-2, -1, 0, 1)
  links = numbered([(1, 2, 1), (2, 3, 1), (4, 5, somewhere)])
  var effort = Effort {}
  :found(unbound) =
    fit(bound_at([first, first + 1, first + 2]), links[..2], links[2], edit effort) else never
  expect unbound.bound().bears_out(links)
}
