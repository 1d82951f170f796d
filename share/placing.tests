import ./examples { SmallLink, as_links, numbered, placed }
import ./models { deduce }

test "it takes the links that the model takes, and knows the same distances" (
  small_links: List<SmallLink>,
) {
  var placing = Placing {}
  for link in as_links(small_links) {
    fits = deduce(placing.links + [link]) is not none
    expect placing.add(link) == fits
  }

  known = deduce(placing.links) else panic("each link was tested")
  for from in 1..=7 {
    for to in 1..=7 {
      if from == to { continue }
      (a, b) = (placing.place(from), placing.place(to))
      expect known.get((from, to)) == if a.run == b.run { some(b.offset - a.offset) } else { none }
    }
  }
}

test "retiring a link never makes the rest contradict each other" (small_links: List<SmallLink>) {
  var placing = Placing {}
  for link in as_links(small_links) { _ = placing.add(link) }
  for retired in placing.links {
    expect Placing.of(placing.links.filter(it => it != retired)) is not none
  }
}

test "one run can fill the gaps of another, but can't land on its leaves" {
  placing = placed([(1, 2, 2), (3, 4, 2)])
  expect placing.clashes(Link { id: 9, earlier: 1, later: 3, distance: 1 }) == []
  expect placing.clashes(Link { id: 9, earlier: 1, later: 3, distance: 2 }) == [:one_place(2, 3)]
  expect placing.clashes(Link { id: 9, earlier: 1, later: 4, distance: 2 }).size == 2
}

test "a leaf can't come after itself, even by way of others" {
  expect Placing.of(numbered([(1, 1, 1)])) is none
  expect Placing.of(numbered([(1, 2, 1), (2, 3, 1), (3, 1, 1)])) is none
}
