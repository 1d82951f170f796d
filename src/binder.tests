import sim
import ../share/examples { LinkRow, accepting, adding, any_accepted, between_ends, somewhere }
import ../share/link { Distance, Link }
import ../share/models { forward_pairs, some_book_obeys }
import ../share/runs

fn bound_leaves(accepted: Accepted, count: Int, seed: Int) -> List<LeafId> {
  book = bind(runs.all(accepted.placing, List.filled_by(count, i => i + 1)), accepted, seed)
  book.folios.keys().sorted_by(leaf => book.folios[leaf])
}

// The different orders that leaves 1 to `count` come in.
fn books_seen(count: Int, rows: [LinkRow]) -> Set<Text> {
  accepted = accepting(rows)
  Set.of(List.filled_by(200, seed => {
    bound_leaves(accepted, count, seed).map(leaf => "{leaf}").join("")
  }))
}

test "unconnected pieces are shuffled, and none is put in another's gap" {
  expect books_seen(5, [(2, 1, 5), (3, 4, 2)])
    == Set.of(["21345", "21534", "34215", "34521", "52134", "53421"])
}

test "a leaf that nothing places doesn't break up a sequence" {
  expect books_seen(4, [(1, 2, somewhere), (2, 3, somewhere)]) == Set.of(["1234", "4123"])
}

test "the middle of a diamond is shuffled, and so are the leaves that share a gap" {
  diamond = [(1, 2), (1, 3), (2, 4), (3, 4)].map(((a, b)) => (a, b, somewhere))
  expect books_seen(4, diamond) == Set.of(["1234", "1324"])
  expect books_seen(4, diamond + [(1, 4, Distance.of(3))]) == Set.of(["1234", "1324"])
}

test "a leaf that only one end of a run bounds is kept out of its gap" {
  expect books_seen(3, [(1, 2, 4), (1, 3, somewhere)]) == Set.of(["123"])
  expect books_seen(3, [(1, 2, 4), (3, 2, somewhere)]) == Set.of(["312"])
}

test "where two runs have to interleave, nothing parts a leaf from the one directly after it" {
  expect books_seen(4, [(1, 2, 5), (3, 4, 1), (1, 4, somewhere), (3, 2, somewhere)])
    == Set.of(["1342"])
}

test "each leaf comes once, after all that the steps put before it, and runs are seldom parted" (
  seed: u8,
) {
  accepted = any_accepted()
  lined_up = bound_leaves(accepted, 8, seed)
  expect lined_up.sorted() == [1, 2, 3, 4, 5, 6, 7, 8]

  pairs = forward_pairs(accepted.links)
  for i, above in lined_up {
    expect lined_up[i..].all(below => not pairs.has((below, above)))
  }

  // Whatever parts a run lies in a real gap, and is tied to that run on both sides.
  place = Map.of(lined_up, leaf => (leaf, accepted.placing.place(leaf)))
  run_pairs = forward_pairs(accepted.orders.map(it => {
    Link { ..it, earlier: place[it.earlier].run, later: place[it.later].run }
  }))

  for i, above in lined_up {
    parted = lined_up[i + 1..].find_where(leaf => place[leaf].run == place[above].run) else continue
    for guest in lined_up[i + 1..i + 1 + parted] {
      (host, other) = (place[above].run, place[guest].run)
      expect place[lined_up[i + 1 + parted]].offset > place[above].offset + 1
      expect run_pairs.has((host, other)) and run_pairs.has((other, host))
    }
  }
}

// Whether the model finds a book that has the leaves in this order.
fn some_book_has(links: [Link], lined_up: [LeafId]) -> Bool {
  some_book_obeys(
    links + List.filled_by(lined_up.size - 1, i => Link {
      id: 0,
      earlier: lined_up[i],
      later: lined_up[i + 1],
      distance: none,
    })
  )
}

test "some book has the leaves in the order that they're bound in" (seed: u8) {
  accepted = any_accepted()
  expect some_book_has(accepted.links, bound_leaves(accepted, 8, seed))
}

fn permutations(leaves: [LeafId]) -> List<List<LeafId>> {
  if leaves.size == 1 { return [leaves] }
  leaves.flat_map(
    first => permutations(leaves.filter(it => it != first)).map(rest => [first] + rest)
  )
}

test "within a run's gaps, every order that some book has comes up" (_seed: u8) {
  set_time_limit(120s)
  var accepted = accepting(between_ends([1 + Sim.below(3), 2 + Sim.below(2)], [1, 1, 1]))
  for id in 9..9 + Sim.below(4) {
    (earlier, later) = (2 + Sim.below(5), 4 + Sim.below(3))
    link = Link { id, earlier, later, distance: Distance.of(Sim.below(4)) }
    if earlier != later { accepted = adding(accepted, link) else accepted }
  }

  possible = permutations([2, 4, 5, 6])
    .map(middle => [1] + middle + [3])
    .filter(lined_up => some_book_has(accepted.links, lined_up))
  expect Set.of(List.filled_by(1_000, seed => bound_leaves(accepted, 6, seed))) == Set.of(possible)
}
