import ./placing { Guess, deduce, links_from, placed }

test "a claim is only in the way if it's behind the contradiction" {
  placing = placed([(1, 2, 1), (2, 3, 1), (3, 4, 1), (5, 6, 1)])
  link = Link { id: 9, earlier: 1, later: 3, distance: 5 }
  expect in_the_way(placing, link, [4, 3, 2, 1, 1, 7, 9]) == [1, 2]
  expect in_the_way(placing, link, [2]) == [2]
  expect in_the_way(placing, link, []) == []
}

test "nothing is in the way of a claim that fits, not even the ones that it follows from" {
  placing = placed([(1, 2, 1), (2, 3, 1)])
  (later, distance) = each((3, 2), (4, 3))
  expect in_the_way(placing, Link { id: 9, earlier: 1, later, distance }, [1, 2]) == []
}

test "a claim can be in the way once another is gone, unless a third has cleared it" {
  placing = placed([(1, 2, 1), (1, 2, 1), (2, 3, 1)])
  link = Link { id: 9, earlier: 1, later: 3, distance: 5 }
  expect in_the_way(placing, link, [1, 2]) == [1, 2]
  expect in_the_way(placing, link, [1, 2, 3]) == [1, 3]
}

test "parting two leaves can bring a side branch into the way" {
  // Without #1, leaf 2 could move up by one, but would then be where #2 puts leaf 3.
  placing = placed([(1, 2, 1), (1, 3, 2)])
  expect in_the_way(placing, Link { id: 9, earlier: 1, later: 2, distance: 2 }, [1, 2]) == [1, 2]
}

type FewGuesses = List<Guess> where it.size <= 7

test "of any claims that would clear the way, those in the way are enough, and stay so" (
  guesses: FewGuesses,
  challenge: Guess,
) {
  var placing = placed([])
  for accepted in links_from(guesses) { _ = placing.add(accepted) }
  link = Link { ..links_from([challenge])[0], id: 9 }
  for subset in 0..(1 << placing.links.size) {
    var chosen = List<ClaimId>()
    for i, accepted in placing.links {
      if ((subset >> i) & 1) == 1 { chosen.push(accepted.id) }
    }

    found = in_the_way(placing, link, chosen)
    expect found.all(id => chosen.has(id))
    expect model_clears(placing, link, found) == model_clears(placing, link, chosen)

    // The page sends what it found, so the server has to find all of that again.
    expect in_the_way(placing, link, found) == found
  }
}

fn model_clears(placing: Placing, link: Link, retired: [ClaimId]) -> Bool {
  deduce(placing.links.filter(it => not retired.has(it.id)) + [link]) is not none
}
