// Tests a distance against the accepted distances, and finds the chains of them that are behind the
// answer.
import ./finding { Finding }
import ./link { Binding, LeafId, Link, is_possible, obeys, obeys_all }
import ./placing { Clash, Placing }
import ./walk { Branch, Paths, Walk }

// A walk that comes back to its first leaf at another position, or to its first position at another
// leaf.
pub type Contradiction { pub readonly walk: Walk }
  claim (@walk.end.leaf == @walk.start) != (@walk.end.offset == 0)

// A contradiction has the links that are on any of its clashes' chains, and no chain has a link
// that it could do without. Two long runs can clash at every leaf, so a chain is only put in order
// by `explain`.
pub fn examine(placing: Placing, link: Link) -> Finding {
  require link.is_distance()
  claim result is not :too_tangled
  claim result.is_contradiction() == not placing.clashes(link).is_empty()

  // Otherwise the page could say that a run rests on one claim alone, when others hold it too.
  claim if result is :fits {
    placing.place(link.earlier).run != placing.place(link.later).run
  }

  claim if result is :contradicts(named, cause) {
    cause is :clashes(found)
      and not found.is_empty()
      and (every clash in found { placing.is_real(link, clash) })
      and not named.has(link)
      and is_behind(named + [link], placing, link)
  }

  // The links that it's said to follow from are accepted ones, and leave no other possibility.
  claim if result is :follows(named) {
    (every it in named { placing.links.has(it) }) and every binding: Binding {
      if obeys_all(binding, named) { obeys(binding, link) }
    }
  }

  var clashes = placing.clashes(link)
  is_new = placing.place(link.earlier).run != placing.place(link.later).run
  if clashes.is_empty() and is_new { return :fits }

  to_later = paths_to(link.later, placing)
  if clashes.is_empty() {
    var walk = Walk(link.earlier)
    walk_to(edit walk, link.later, to_later.links_from([link.earlier]), placing)
    return :follows(walk.links)
  }

  to_earlier = paths_to_earlier(link, placing, to_later)
  if not is_new { clashes = clashes_within_run(link, placing, to_earlier) }
  clashes = smallest(clashes, link, to_earlier, to_later)

  // The first chain alone rules the link out.
  var links = chain(clashes[0], link, placing, to_earlier, to_later).walk.links
  links.append(to_earlier.links_from(clashes[1..].map(clash => ends(clash, link).0)))
  links.append(to_later.links_from(clashes[1..].map(clash => ends(clash, link).1)))
  :contradicts(links.filter(it => it != link), :clashes(clashes))
}

// Returns the chain that leads to one of the link's clashes.
pub fn explain(placing: Placing, link: Link, clash: Clash) -> Contradiction {
  require link.is_distance()
  claim is_behind(result.walk.links, placing, link)

  is_found = examine(placing, link) is :contradicts(_, :clashes(found)) and found.has(clash)
  if not is_found { panic("only a clash that was found is explained") }
  to_later = paths_to(link.later, placing)
  chain(clash, link, placing, paths_to_earlier(link, placing, to_later), to_later)
}

// Each link that's named is the new one, or an accepted one from the runs that it touches. No book
// could obey them all.
spec fn is_behind(named: [Link], placing: Placing, link: Link) -> Bool {
  (every it in named {
    it == link or (placing.links.has(it) and touches(placing, link, it))
  }) and every binding: Binding { not is_possible(binding, named) }
}

// Whether `other` is in the same run as one of the link's leaves.
pub spec fn touches(placing: Placing, link: Link, other: Link) -> Bool {
  run = placing.place(other.earlier).run
  run == placing.place(link.earlier).run or run == placing.place(link.later).run
}

fn paths_to(goal: LeafId, placing: Placing) -> Paths {
  claim are_in_run(result.links, placing, goal)

  run = placing.place(goal).run
  Paths(placing.links.filter(it => placing.place(it.earlier).run == run), goal)
}

// Within one run, every chain is a part of the way between the link's leaves.
fn paths_to_earlier(link: Link, placing: Placing, to_later: Paths) -> Paths {
  proved require are_in_run(to_later.links, placing, link.later)
  claim are_in_run(result.links, placing, link.earlier)

  if placing.place(link.earlier).run != placing.place(link.later).run {
    return paths_to(link.earlier, placing)
  }

  Paths(to_later.links_from([link.earlier]), link.earlier)
}

spec fn are_in_run(links: [Link], placing: Placing, leaf: LeafId) -> Bool {
  every it in links {
    placing.links.has(it) and placing.place(it.earlier).run == placing.place(leaf).run
  }
}

// The whole way between the link's leaves puts one leaf in two places. But a piece from each end of
// that way may already put two in one, and then the rest of it isn't needed.
fn clashes_within_run(link: Link, placing: Placing, to_earlier: Paths) -> List<Clash> {
  proved require placing.is_real(link, :two_places)
  claim not result.is_empty() and every clash in result { placing.is_real(link, clash) }

  shift = placing.place(link.earlier).offset + link.least() - placing.place(link.later).offset
  run = placing.run_of(link.earlier)
  var found = List<Clash>()
  for offset, occupant in run {
    newcomer = run.get(offset - shift) else continue
    if not to_earlier.reaches(occupant) or not to_earlier.reaches(newcomer) { continue }
    if to_earlier.length_from(occupant) < to_earlier.length_from(newcomer) {
      found.push(:one_place(occupant, newcomer))
    }
  }

  if found.is_empty() { [:two_places] } else { found }
}

// A clash, with the branches of its chain's two ends.
data Traced { clash: Clash, length: Int, from: Branch, to: Branch }

// Returns those of the clashes whose chains have no other's within them, with the shortest first.
fn smallest(clashes: [Clash], link: Link, to_earlier: Paths, to_later: Paths) -> List<Clash> {
  claim result.is_empty() == clashes.is_empty()
  claim every clash in result { clashes.has(clash) }

  (near_earlier, near_later) = (to_earlier.branches(), to_later.branches())
  var traced = clashes.map(clash => {
    (from, to) = ends(clash, link)
    length = to_earlier.length_from(from) + to_later.length_from(to)
    Traced { clash, length, from: near_earlier[from], to: near_later[to] }
  })

  traced.sort_by(it => it.length)
  var kept = List<Traced>()
  for whole in traced {
    invariant every it in kept { clashes.has(it.clash) }

    shorter = kept[..kept.partition_point(it => it.length < whole.length)]
    if not shorter.any(it => it.from.has(whole.from) and it.to.has(whole.to)) { kept.push(whole) }
  }

  kept.map(it => it.clash)
}

// A clash's chain goes from the first of these leaves to the link, across it, and on to the second.
fn ends(clash: Clash, link: Link) -> (LeafId, LeafId) {
  match clash {
    :two_places => (link.later, link.later)
    :one_place(occupant, newcomer) => (occupant, newcomer)
  }
}

fn chain(
  clash: Clash,
  link: Link,
  placing: Placing,
  to_earlier: Paths,
  to_later: Paths,
) -> Contradiction {
  proved require link.is_distance() and placing.is_real(link, clash)
  proved require are_in_run(to_earlier.links, placing, link.earlier)
  proved require are_in_run(to_later.links, placing, link.later)
  claim is_behind(result.walk.links, placing, link)

  (from, to) = ends(clash, link)
  var walk = Walk(from)
  walk_to(edit walk, link.earlier, to_earlier.links_from([from]), placing)
  walk.follow(link)
  walk_to(edit walk, to, to_later.links_from([to]).reversed(), placing)
  Contradiction { walk }
}

// Goes on along `way`, which has to lead to `goal`.
fn walk_to(edit walk: Walk, goal: LeafId, way: [Link], placing: Placing) {
  proved require every link in way { placing.links.has(link) }
  claim walk.start == (old walk).start and walk.end.leaf == goal
  claim drift(walk, placing) == drift(old walk, placing)
  claim every link in walk.links { (old walk).links.has(link) or way.has(link) }

  for link in way { walk.follow(link) }
  if walk.end.leaf != goal { panic("a run's leaves are all linked") }
}

// How far the walk's count is from the run's, which an accepted link never changes.
spec fn drift(walk: Walk, placing: Placing) -> Int {
  walk.end.offset - placing.place(walk.end.leaf).offset
}
