import sim
import ./examples { SmallLink, accepting, adding, any_tight_links, as_links }
import ./models { deduce, some_book_obeys }

test "a claim is only in the way if it's behind the contradiction" {
  accepted = accepting([(1, 2, 1), (2, 3, 1), (3, 4, 1), (5, 6, 1)])
  link = Link { id: 9, earlier: 1, later: 3, distance: 5 }
  expect in_the_way(accepted, link, [4, 3, 2, 1, 1, 7, 9]) == [1, 2]
  expect in_the_way(accepted, link, [2]) == [2]
  expect in_the_way(accepted, link, []) == []
}

test "nothing is in the way of a claim that fits, not even the ones that it follows from" {
  accepted = accepting([(1, 2, 1), (2, 3, 1)])
  (later, distance) = each((3, 2), (4, 3))
  expect in_the_way(accepted, Link { id: 9, earlier: 1, later, distance }, [1, 2]) == []
}

test "a claim can be in the way once another is gone, unless a third has cleared it" {
  accepted = accepting([(1, 2, 1), (1, 2, 1), (2, 3, 1)])
  link = Link { id: 9, earlier: 1, later: 3, distance: 5 }
  expect in_the_way(accepted, link, [1, 2]) == [1, 2]
  expect in_the_way(accepted, link, [1, 2, 3]) == [1, 3]
}

test "parting two leaves can bring a side branch into the way" {
  // Without #1, leaf 2 could move up by one, but would then be where #2 puts leaf 3.
  accepted = accepting([(1, 2, 1), (1, 3, 2)])
  expect in_the_way(accepted, Link { id: 9, earlier: 1, later: 2, distance: 2 }, [1, 2]) == [1, 2]
}

type FewLinks = List<SmallLink> where it.size <= 7

test "of any claims that would clear the way, those in the way are enough, and stay so" (
  small_links: FewLinks,
  challenge: SmallLink,
) {
  var accepted = accepting([])
  for it in as_links(small_links) { accepted = adding(accepted, it) else accepted }
  link = Link { ..as_links([challenge])[0], id: 9 }
  for subset in 0..(1 << accepted.links.size) {
    var chosen = List<ClaimId>()
    for i, it in accepted.links {
      if ((subset >> i) & 1) == 1 { chosen.push(it.id) }
    }

    found = in_the_way(accepted, link, chosen)
    expect found.all(id => chosen.has(id))
    expect model_clears(accepted, link, found) == model_clears(accepted, link, chosen)

    // The page sends what it found, so the server has to find all of that again.
    expect in_the_way(accepted, link, found) == found
  }
}

fn model_clears(accepted: Accepted, link: Link, retired: [ClaimId]) -> Bool {
  deduce(accepted.links.filter(it => not retired.has(it.id)) + [link]) is not none
}

test "the same is so of claims of both kinds" (_seed: u8) {
  set_time_limit(120s)
  var accepted = accepting([])
  for link in any_tight_links() {
    chosen = accepted.links.map(it => it.id).filter(_ => Sim.below(3) == 0)
    found = in_the_way(accepted, link, chosen)
    [is_cleared, would_be] = [found, chosen].map(retired => {
      some_book_obeys(accepted.links.filter(it => not retired.has(it.id)) + [link])
    }) else never

    expect is_cleared == would_be and found.all(id => chosen.has(id))
    expect in_the_way(accepted, link, found) == found
    accepted = adding(accepted, link) else accepted
  }
}
