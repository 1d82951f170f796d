import ../../share/chains
import ../../share/examples { placed }
import ../../share/placing { Placing }

fn slots(chart: Chart) -> List<(Int, List<LeafId>)> {
  chart.slots.map(slot => (slot.gap_before, copy slot.leaves))
}

fn brackets(chart: Chart) -> List<(ClaimId, Int, Int, Int)> {
  chart.brackets.map(it => (it.id, it.from, it.to, it.lane))
}

test "a run has its gaps, and brackets that overlap get lanes of their own" {
  placing = placed([(1, 3, 4), (1, 2, 1), (2, 3, 3), (3, 4, 1), (8, 9, 1)])
  chart = of_run(Run.around(placing, 2), placing.links)
  expect slots(chart) == [(0, [1]), (0, [2]), (2, [3]), (0, [4])]
  expect brackets(chart) == [(2, 0, 1, 0), (3, 1, 2, 0), (4, 2, 3, 0), (1, 0, 2, 1)]
}

test "an excerpt counts the leaves that it leaves out" {
  placing = placed(List.filled_by(11, i => (i + 1, i + 2, 1)))
  chart = excerpt(Run.around(placing, 1), placing.links, [7, 6])
  expect chart.slots.flat_map(slot => slot.leaves) == [3, 4, 5, 6, 7, 8, 9, 10]
  expect (chart.cut_before, chart.cut_after, chart.brackets.size) == (2, 2, 7)
}

fn only_contradiction(placing: Placing, link: Link) -> chains.Contradiction {
  :contradicts(_, :clashes([clash])) = chains.examine(placing, link) else never
  chains.explain(placing, link, clash)
}

test "a contradiction has two leaves in one slot, or one leaf in two" {
  placing = placed([(1, 2, 3)])
  crowded = only_contradiction(placing, Link { id: 9, earlier: 3, later: 2, distance: 3 })
  expect slots(of_walk(crowded.walk)) == [(0, [3, 1]), (2, [2])]

  split = only_contradiction(placing, Link { id: 9, earlier: 1, later: 2, distance: 1 })
  expect slots(of_walk(split.walk)) == [(0, [1]), (0, [2]), (1, [2])]
  expect brackets(of_walk(split.walk)) == [(9, 0, 1, 0), (1, 0, 2, 1)]
}
