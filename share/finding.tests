import ./link { Distance }
import ./placing { Guess, deduce, links_from, placed }

fn trying(placing: Placing, earlier: LeafId, later: LeafId, distance: Distance) -> Finding {
  examine(placing, Link { id: 0, earlier, later, distance })
}

// Each contradiction's leaves, with their offsets.
fn chains(finding: Finding) -> List<List<(LeafId, Int)>> {
  :contradicts(found) = finding else return []
  found.map(it => it.walk.spots.map(spot => (spot.leaf, spot.offset)))
}

test "a leaf in two positions is traced to the claims between its leaves, and to no others" {
  placing = placed([(1, 2, 1), (2, 3, 2), (3, 4, 1), (4, 5, 1)])
  finding = trying(placing, 2, 4, 1)
  expect finding.named_claims(0) == [2, 3]
  expect chains(finding) == [[(4, 0), (3, -1), (2, -3), (4, -2)]]
}

test "two leaves in one position are traced through both runs" {
  placing = placed([(1, 2, 3), (3, 4, 2), (4, 5, 1), (6, 7, 1)])
  finding = trying(placing, 1, 3, 1)
  expect finding.named_claims(0) == [1, 2]
  expect chains(finding) == [[(2, 0), (1, -3), (3, -2), (4, 0)]]
}

test "every clash is named, with the shortest first" {
  placing = placed([(1, 2, 1), (2, 3, 1), (5, 6, 1), (4, 5, 1)])
  finding = trying(placing, 1, 5, 1)
  expect finding.named_claims(0) == [1, 2, 3, 4]
  expect chains(finding).map(it => it.size) == [3, 3, 5]
}

test "of two ways between the leaves, the shorter is named" {
  placing = placed([(1, 2, 1), (2, 3, 1), (3, 4, 1), (1, 4, 3)])
  expect trying(placing, 1, 4, each(2, 3)).named_claims(0) == [4]
}

test "a claim joins two runs, or else already follows" {
  placing = placed([(1, 2, 1), (2, 3, 2)])
  expect trying(placing, 2, 9, 1) is :joins
  expect trying(placing, 1, 3, 3) is :follows(_)
  expect trying(placing, 1, 3, 3).named_claims(0) == [1, 2]
}

test "the model reaches the same finding from just the claims that are named" (
  guesses: List<Guess>,
) {
  var placing = placed([])
  for link in links_from(guesses) {
    finding = examine(placing, link)
    named = placing.links.filter(it => finding.named_claims(link.id).has(it.id))
    pair = (link.earlier, link.later)
    match finding {
      :joins => expect deduce(placing.links) is some(known) and not known.has(pair)
      :follows(_) => expect deduce(named)?.get(pair) == link.distance
      :contradicts(_) => expect deduce(named + [link]) is none
    }

    _ = placing.add(link)
  }
}

test "two long runs that lie on top of each other clash at every leaf" {
  var rows = List<(LeafId, LeafId, Distance)>()
  for leaf in 1..200 {
    rows.extend([(leaf, leaf + 1, 1), (leaf + 1_000, leaf + 1_001, 1)])
  }

  expect chains(trying(placed(rows), 1, 1_001, 1)).size == 199
}
