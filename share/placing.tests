import ./link { Distance }

// With so few leaves and such short distances, random links often meet, agree and clash.
pub type SmallLeaf = Int where 1 <= it <= 7
pub type SmallDistance = Int where 1 <= it <= 3
pub data Guess { earlier: SmallLeaf, later: SmallLeaf, distance: SmallDistance }

// Numbers the links from 1.
pub fn links_of(rows: [(LeafId, LeafId, Distance)]) -> List<Link> {
  List.filled_by(rows.size, i => Link {
    id: i + 1,
    earlier: rows[i].0,
    later: rows[i].1,
    distance: rows[i].2,
  })
}

pub fn links_from(guesses: [Guess]) -> List<Link> {
  var rows = List<(LeafId, LeafId, Distance)>()
  for guess in guesses { rows.push((guess.earlier, guess.later, guess.distance)) }
  links_of(rows)
}

pub fn placed(rows: [(LeafId, LeafId, Distance)]) -> Placing {
  Placing.of(links_of(rows)) else panic("the test's links contradict each other")
}

// A slow model, which shares nothing with the code. It adds up distances until it learns no more,
// and returns how far each leaf is from each other. It's none if the links are contradictory.
pub fn deduce(links: [Link]) -> Map<(LeafId, LeafId), Int>? {
  var known = Map<(LeafId, LeafId), Int>(), news = List<(LeafId, LeafId, Int)>()
  for link in links { news.push((link.earlier, link.later, link.least())) }
  while news.pop() is some((from, to, distance)) {
    if (from == to) != (distance == 0) { return none }
    if known.get((from, to)) is some(found) {
      if found != distance { return none }
      continue
    }

    known[(from, to)] = distance
    news.push((to, from, -distance))
    for (start, end), further in known {
      if start == to { news.push((from, end, distance + further)) }
      if end == from { news.push((start, to, further + distance)) }
    }
  }

  known
}

test "it takes the links that the model takes, and knows the same distances" (
  guesses: List<Guess>,
) {
  var placing = Placing {}
  for link in links_from(guesses) {
    fits = deduce(placing.links + [link]) is not none
    expect placing.add(link) == fits
  }

  known = deduce(placing.links) else panic("each link was tested")
  for from in 1..=7 {
    for to in 1..=7 {
      if from == to { continue }
      (a, b) = (placing.place(from), placing.place(to))
      expect known.get((from, to)) == if a.run == b.run { some(b.offset - a.offset) } else { none }
    }
  }
}

test "retiring a link never makes the rest contradict each other" (guesses: List<Guess>) {
  var placing = Placing {}
  for link in links_from(guesses) { _ = placing.add(link) }
  for retired in placing.links {
    expect Placing.of(placing.links.filter(it => it != retired)) is not none
  }
}

test "one run can fill the gaps of another, but can't land on its leaves" {
  placing = placed([(1, 2, 2), (3, 4, 2)])
  expect placing.clashes(Link { id: 9, earlier: 1, later: 3, distance: 1 }) == []
  expect placing.clashes(Link { id: 9, earlier: 1, later: 3, distance: 2 }) == [:one_place(2, 3)]
  expect placing.clashes(Link { id: 9, earlier: 1, later: 4, distance: 2 }).size == 2
}

test "a leaf can't come after itself, even by way of others" {
  expect Placing.of(links_of([(1, 1, 1)])) is none
  expect Placing.of(links_of([(1, 2, 1), (2, 3, 1), (3, 1, 1)])) is none
}
