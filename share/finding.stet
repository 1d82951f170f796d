// Tests a claim against the accepted ones, and names those that are behind the answer.
import ./link { Binding, ClaimId, LeafId, Link, is_possible, obeys, obeys_all }
import ./placing { Clash, Placing }
import ./walk { Paths, Walk }
import ./wording

// A walk that comes back to its first leaf at another position, or to its first position at another
// leaf.
pub type Contradiction { pub readonly walk: Walk }
  claim (@walk.end.leaf == @walk.start) != (@walk.end.offset == 0)

pub type Finding =
  | joins                             // It ties two runs together.
  | follows(Walk)                     // These accepted links already say the same.
  | contradicts(List<Contradiction>)  // One for each clash, with the shortest first.

pub fn examine(placing: Placing, link: Link) -> Finding {
  claim (result is :contradicts(_)) == not placing.clashes(link).is_empty()
  claim if result is :contradicts(found) {
    not found.is_empty()
      and every each_one in found { is_behind(each_one.walk.links, placing, link) }
  }

  clashes = placing.clashes(link)
  is_new = placing.place(link.earlier).run != placing.place(link.later).run
  if clashes.is_empty() and is_new { return :joins }

  paths = Paths(placing.links)
  if clashes.is_empty() {
    var walk = Walk(link.earlier)
    walk_to(edit walk, link.later, placing, paths)
    return :follows(walk)
  }

  var found = List<Contradiction>()
  for clash in clashes { found.push(explain(clash, link, placing, paths)) }
  found.sort_by(it => it.walk.links.size)
  :contradicts(found)
}

// Each link that's named is an accepted one or the new one, and no book could obey them all.
spec fn is_behind(named: [Link], placing: Placing, link: Link) -> Bool {
  (every it in named { it == link or placing.links.has(it) })
    and every binding: Binding { not is_possible(binding, named) }
}

fn explain(clash: Clash, link: Link, placing: Placing, paths: Paths) -> Contradiction {
  proved require placing.is_real(link, clash) and paths.links == placing.links
  claim is_behind(result.walk.links, placing, link)

  (from, to) = match clash {
    :two_places => (link.later, link.later)
    :one_place(occupant, newcomer) => (occupant, newcomer)
  }

  var walk = Walk(from)
  walk_to(edit walk, link.earlier, placing, paths)
  walk.follow(link)
  walk_to(edit walk, to, placing, paths)
  Contradiction { walk }
}

// Goes on along accepted links to `goal`, which has to be in the same run.
fn walk_to(edit walk: Walk, goal: LeafId, placing: Placing, paths: Paths) {
  proved require paths.links == placing.links
  claim walk.start == (old walk).start and walk.end.leaf == goal
  claim drift(walk, placing) == drift(old walk, placing)
  claim every link in walk.links { (old walk).links.has(link) or placing.links.has(link) }

  signposts = paths.signposts(walk.end.leaf, goal)
  while walk.end.leaf != goal {
    next = signposts.get(walk.end.leaf) else panic("a run's leaves are all linked")
    walk.follow(paths.links[next])
  }
}

// How far the walk's count is from the run's, which an accepted link never changes.
spec fn drift(walk: Walk, placing: Placing) -> Int {
  walk.end.offset - placing.place(walk.end.leaf).offset
}

// Returns the accepted claims that are behind the finding about claim `own`, in order.
pub fn Finding.named_claims(self, own: ClaimId) -> List<ClaimId> {
  links = match self {
    :joins => List<Link>()
    :follows(walk) => walk.links
    :contradicts(found) => found.flat_map(it => it.walk.links)
  }

  var ids = List<ClaimId>()
  for id in Set.of(links.map(link => link.id)) {
    if id != own { ids.push(id) }
  }

  ids.sorted()
}

// Returns the accepted claims that the link contradicts, in order.
pub fn objections(placing: Placing, link: Link) -> List<ClaimId> {
  if placing.clashes(link).is_empty() { [] } else { examine(placing, link).named_claims(link.id) }
}

// A finding in one line.
pub data Verdict { is_contradiction: Bool, text: Text }

pub fn Finding.verdict(self, own: ClaimId) -> Verdict {
  named = wording.claim_numbers(@named_claims(own))
  match self {
    :joins => Verdict { is_contradiction: false, text: "Fits the accepted claims" }
    :follows(_) => Verdict { is_contradiction: false, text: "Already follows from {named}" }
    :contradicts(_) => Verdict { is_contradiction: true, text: "Contradicts {named}" }
  }
}
