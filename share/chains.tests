import sim
import tasks
import ./examples { LinkRow, SmallLink, as_links, placed }
import ./link { ClaimId, Distance }
import ./models { deduce }
import ./verdict { Verdict }

fn trying(placing: Placing, earlier: LeafId, later: LeafId, distance: Distance) -> Finding {
  examine(placing, Link { id: 0, earlier, later, distance })
}

// Each contradiction's leaves, with their offsets.
fn chains(
  placing: Placing,
  earlier: LeafId,
  later: LeafId,
  distance: Distance,
) -> List<List<(LeafId, Int)>> {
  walks(placing, Link { id: 0, earlier, later, distance })
    .map(walk => walk.spots.map(spot => (spot.leaf, spot.offset)))
}

fn walks(placing: Placing, link: Link) -> List<Walk> {
  :contradicts(_, :clashes(clashes)) = examine(placing, link) else return []
  clashes.map(clash => explain(placing, link, clash).walk)
}

test "a leaf in two positions is traced to the claims between its leaves, and to no others" {
  placing = placed([(1, 2, 1), (2, 3, 2), (3, 4, 1), (4, 5, 1)])
  expect trying(placing, 2, 4, 4).named_claims() == [2, 3]
  expect chains(placing, 2, 4, 4) == [[(4, 0), (3, -1), (2, -3), (4, 1)]]

  // This one would put 3 where 2 is, which takes only the claim between 3 and 4.
  expect chains(placing, 2, 4, 1) == [[(2, 0), (4, 1), (3, 0)]]
}

test "two leaves in one position are traced through both runs" {
  placing = placed([(1, 2, 3), (3, 4, 2), (4, 5, 1), (6, 7, 1)])
  expect trying(placing, 1, 3, 1).named_claims() == [1, 2]
  expect chains(placing, 1, 3, 1) == [[(2, 0), (1, -3), (3, -2), (4, 0)]]
}

test "every clash is named, with the shortest first, unless its chain has another's within it" {
  placing = placed([(1, 2, 1), (2, 3, 1), (5, 6, 1), (4, 5, 2), (3, 7, 1)])
  expect trying(placing, 1, 5, 2).named_claims() == [1, 2, 4]
  expect chains(placing, 1, 5, 2).map(it => it.size) == [3, 4]
}

test "of two ways between the leaves, the shorter is named" {
  placing = placed([(1, 2, 1), (2, 3, 1), (3, 4, 1), (1, 4, 3)])
  expect trying(placing, 1, 4, each(2, 3)).named_claims() == [4]
}

test "a claim joins two runs, or else already follows" {
  placing = placed([(1, 2, 1), (2, 3, 2)])
  expect trying(placing, 2, 9, 1) is :fits
  expect trying(placing, 1, 3, 3) is :follows(_)
  expect trying(placing, 1, 3, 3).named_claims() == [1, 2]
}

test "the model reaches the same finding from just the claims that are named" (
  small_links: List<SmallLink>,
) {
  var placing = placed([])
  for link in as_links(small_links) {
    finding = examine(placing, link)
    named = placing.links.filter(it => finding.named_claims().has(it.id))
    pair = (link.earlier, link.later)
    match finding {
      :fits => expect deduce(placing.links) is some(known) and not known.has(pair)
      :follows(_) => expect deduce(named)?.get(pair) == link.distance
      :contradicts(_, _) => expect deduce(named + [link]) is none
      :too_tangled => expect false
    }

    _ = placing.add(link)
  }
}

test "the claims that are named are just those on the chains that can be drawn" (
  small_links: List<SmallLink>,
) {
  var placing = placed([])
  for link in as_links(small_links) {
    if placing.add(link) { continue }
    drawn = walks(placing, link)
    on_chains = Set.of(drawn.flat_map(walk => walk.links.map(it => it.id)))
    expect on_chains == Set.of(examine(placing, link).named_claims() + [link.id])
    for i in 1..drawn.size { expect drawn[i - 1].links.size <= drawn[i].links.size }
  }
}

// ## Naming no more than it takes

fn rules_out(accepted: [Link], link: Link) -> Bool { deduce(accepted + [link]) is none }

// Whether the links pass the test, and wouldn't without any one of them.
fn is_just_enough(links: [Link], passes: fn([Link]) -> Bool) -> Bool {
  passes(links) and links.all(spared => not passes(links.filter(it => it != spared)))
}

fn accepted_on(walk: Walk, link: Link) -> List<Link> { walk.links.filter(it => it != link) }

test "each chain that's drawn rules the claim out, and wouldn't without any one of its claims" (
  small_links: List<SmallLink>,
) {
  var placing = placed([])
  for link in as_links(small_links) {
    if placing.add(link) { continue }
    for walk in walks(placing, link) {
      expect is_just_enough(accepted_on(walk, link), part => rules_out(part, link))
    }
  }
}

const forest_size = 8

fn any_link(id: ClaimId) -> Link {
  earlier = Sim.below(forest_size)
  later = (earlier + 1 + Sim.below(forest_size - 1)) % forest_size
  Link { id, earlier, later, distance: sim.one_of([1, 1, 1, 2, 3]) }
}

// One run or two, with just one way between any two leaves of each.
fn any_forest() -> Placing {
  var placing = placed([])
  link_count = forest_size - 1 - Sim.below(2)
  while placing.links.size < link_count {
    link = any_link(placing.links.size + 1)
    if placing.place(link.earlier).run != placing.place(link.later).run { _ = placing.add(link) }
  }

  placing
}

// A slow model, which tries every part of the links.
fn smallest_parts(links: [Link], passes: fn([Link]) -> Bool) -> List<List<Link>> {
  var parts: List<List<Link>> = [[]]
  for link in links { parts.append(parts.map(part => part + [link])) }
  parts.filter(part => is_just_enough(part, passes))
}

fn numbers_of(chains: [List<Link>]) -> List<List<ClaimId>> {
  chains.map(links => links.map(it => it.id).sorted()).sorted()
}

test "every smallest part of a chain that rules the claim out is drawn, once" (_seed: u8) {
  (placing, link) = (any_forest(), any_link(0))

  // Within one run, the chain is the way between the claim's leaves.
  ways =
    smallest_parts(placing.links, part => deduce(part)?.has((link.earlier, link.later)) == true)
  expected = smallest_parts(ways.first() else placing.links, part => rules_out(part, link))
  expect numbers_of(walks(placing, link).map(walk => accepted_on(walk, link)))
    == numbers_of(expected)
}

test "two long runs that lie on top of each other can clash at every leaf" {
  var rows = List<LinkRow>()
  for leaf in 1..200 {
    rows.extend([(leaf, leaf + 1, 1), (leaf + 1_000, leaf + 1_001, 1)])
  }

  placing = placed(rows)
  expect chains(placing, 1, 1_200, 199).size == 200
  expect trying(placing, 1, 1_001, 1).named_claims() == [1]
  expect trying(placing, 1, 200, 1).named_claims() == [1, 397]
}

// ## The cost of a verdict

const run_size = 400

// Each leaf is placed from one of the `reach` that come just before it. So a reach of 1 makes a
// chain, and a longer one makes a tree.
fn long_run(first: LeafId, reach: Int) -> List<LinkRow> {
  List.filled_by(run_size - 1, i => {
    back = 1 + Sim.below(min(reach, i + 1))
    (first + i + 1 - back, first + i + 1, Distance(back))
  })
}

// The queue and the table give a verdict on every open claim, and anyone may propose one. This
// limits memory, since that's the same on any machine. test/large_manuscript.py times it.
test "whatever a claim says, its verdict takes no more than a kilobyte for each leaf" {
  reach = each(1, 2, 3, 20, run_size)
  placing = placed(long_run(1, reach) + long_run(1 + run_size, reach))
  limits = tasks.Limits { memory: 1_000 * 2 * run_size }
  for _ in 0..40 {
    earlier = 1 + Sim.below(2 * run_size)
    later = 1 + (earlier + Sim.below(2 * run_size - 1)) % (2 * run_size)
    distance = Distance.of(1 + Sim.below(run_size)) else panic("a run is shorter")
    link = Link { id: 0, earlier, later, distance }
    verdict = tasks.isolated(limits: limits, () => Verdict.of(examine(placing, link)))
    expect (verdict.kind is :contradiction) == not placing.fits(link)
  }
}
