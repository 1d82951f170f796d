import ./examples { SmallLink, as_links, placed }
import ./models { deduce }

test "a run is counted from its first leaf, whichever claim came first" {
  runs = all(placed([(1, 2, 1), (3, 1, 4), (5, 4, 2)]), [1, 2, 3, 4, 5, 6])
  drawn = runs.map(run => run.spots.map(spot => (spot.leaf, spot.offset)))
  expect drawn == [[(3, 0), (1, 4), (2, 5)], [(5, 0), (4, 2)], [(6, 0)]]
  expect tally(runs) == Tally { leaves: 6, runs: 2, loose: 1, missing: 4 }
}

test "each leaf is in just one run, with those whose distance the model knows" (
  small_links: List<SmallLink>,
) {
  var placing = placed([])
  for link in as_links(small_links) { _ = placing.add(link) }
  known = deduce(placing.links) else panic("each link was tested")
  leaves: List<LeafId> = [1, 2, 3, 4, 5, 6, 7]
  runs = all(placing, leaves)
  expect runs.flat_map(run => run.spots.map(spot => spot.leaf)).sorted() == leaves
  for run in runs {
    for leaf in leaves {
      if leaf == run.first() { continue }
      expect known.get((run.first(), leaf)) == run.spots.first_where(it => it.leaf == leaf)?.offset
    }
  }
}
