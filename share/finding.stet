// Tests a claim against the accepted ones, and names those that are behind the answer.
import ./link {
  Binding, ClaimId, LeafId, Link, fits_with, is_a_book, is_possible, obeys, obeys_all,
}
import ./placing { Clash, Placing }
import ./walk { Paths, Walk }
import ./wording

// A walk that comes back to its first leaf at another position, or to its first position at another
// leaf.
pub type Contradiction { pub readonly walk: Walk }
  claim (@walk.end.leaf == @walk.start) != (@walk.end.offset == 0)

pub type Finding =
  | joins                             // It ties two runs together.
  | follows(Walk)                     // These accepted links already say the same.
  | contradicts(List<Contradiction>)  // One for each clash, with the shortest first.

pub fn examine(placing: Placing, link: Link) -> Finding {
  claim (result is :contradicts(_)) == not placing.clashes(link).is_empty()
  claim if result is :contradicts(found) {
    not found.is_empty()
      and every each_one in found { is_behind(each_one.walk.links, placing, link) }
  }

  // The links that it's said to follow from are accepted ones, and leave no other possibility.
  claim if result is :follows(walk) {
    (every it in walk.links { placing.links.has(it) }) and every binding: Binding {
      if obeys_all(binding, walk.links) { obeys(binding, link) }
    }
  }

  clashes = placing.clashes(link)
  is_new = placing.place(link.earlier).run != placing.place(link.later).run
  if clashes.is_empty() and is_new { return :joins }

  paths = Paths(placing.links)
  if clashes.is_empty() {
    var walk = Walk(link.earlier)
    walk_to(edit walk, link.later, placing, paths)
    return :follows(walk)
  }

  var found = List<Contradiction>()
  for clash in clashes { found.push(explain(clash, link, placing, paths)) }
  found.sort_by(it => it.walk.links.size)
  :contradicts(found)
}

// Each link that's named is the new one, or an accepted one from the runs that it touches. No book
// could obey them all.
spec fn is_behind(named: [Link], placing: Placing, link: Link) -> Bool {
  (every it in named {
    it == link or (placing.links.has(it) and touches(placing, link, it))
  }) and every binding: Binding { not is_possible(binding, named) }
}

// Whether `other` is in the same run as one of the link's leaves.
pub spec fn touches(placing: Placing, link: Link, other: Link) -> Bool {
  run = placing.place(other.earlier).run
  run == placing.place(link.earlier).run or run == placing.place(link.later).run
}

fn explain(clash: Clash, link: Link, placing: Placing, paths: Paths) -> Contradiction {
  proved require placing.is_real(link, clash) and paths.links == placing.links
  claim is_behind(result.walk.links, placing, link)

  (from, to) = match clash {
    :two_places => (link.later, link.later)
    :one_place(occupant, newcomer) => (occupant, newcomer)
  }

  var walk = Walk(from)
  walk_to(edit walk, link.earlier, placing, paths)
  walk.follow(link)
  walk_to(edit walk, to, placing, paths)
  Contradiction { walk }
}

// Goes on along accepted links to `goal`, which has to be in the same run.
fn walk_to(edit walk: Walk, goal: LeafId, placing: Placing, paths: Paths) {
  proved require paths.links == placing.links
  claim walk.start == (old walk).start and walk.end.leaf == goal
  claim drift(walk, placing) == drift(old walk, placing)
  claim every link in walk.links {
    (old walk).links.has(link)
      or (placing.links.has(link)
        and placing.place(link.earlier).run == placing.place((old walk).end.leaf).run)
  }

  signposts = paths.signposts(walk.end.leaf, goal)
  while walk.end.leaf != goal {
    invariant placing.place(walk.end.leaf).run == placing.place((old walk).end.leaf).run
    invariant every link in walk.links {
      (old walk).links.has(link)
        or (placing.links.has(link)
          and placing.place(link.earlier).run == placing.place((old walk).end.leaf).run)
    }

    next = signposts.get(walk.end.leaf) else panic("a run's leaves are all linked")
    walk.follow(paths.links[next])
  }
}

// How far the walk's count is from the run's, which an accepted link never changes.
spec fn drift(walk: Walk, placing: Placing) -> Int {
  walk.end.offset - placing.place(walk.end.leaf).offset
}

// Returns the accepted claims that are behind the finding about claim `own`, in order.
pub fn Finding.named_claims(self, own: ClaimId) -> List<ClaimId> {
  claim every id: ClaimId { result.has(id) == (id != own and @rests_on(id)) }
  claim every i in 1..result.size { result[i - 1] < result[i] }

  links = match self {
    :joins => List<Link>()
    :follows(walk) => walk.links
    :contradicts(found) => found.flat_map(it => it.walk.links)
  }

  Set.of(links.map(link => link.id).filter(id => id != own)).keys().sorted()
}

pub spec fn Finding.rests_on(self, id: ClaimId) -> Bool {
  match self {
    :joins => false
    :follows(walk) => any link in walk.links { link.id == id }
    :contradicts(found) => any each_one in found {
      any link in each_one.walk.links { link.id == id }
    }
  }
}

// Returns the accepted claims that the link contradicts, in order.
pub fn objections(placing: Placing, link: Link) -> List<ClaimId> {
  claim every id in result {
    any it in placing.links { it.id == id and touches(placing, link, it) }
  }

  claim if fits_with(placing.links, link) {
    result.is_empty()
  } else if is_new(placing.links, link) {
    rule_out(result, placing.links, link)
  }

  if placing.fits(link) { [] } else { examine(placing, link).named_claims(link.id) }
}

pub spec fn is_new(accepted: [Link], link: Link) -> Bool {
  every it in accepted { it.id != link.id }
}

// No book could obey both the link and the accepted links that have these numbers.
pub spec fn rule_out(ids: [ClaimId], accepted: [Link], link: Link) -> Bool {
  every binding: Binding {
    if is_a_book(binding) and obeys(binding, link) {
      any it in accepted { ids.has(it.id) and not obeys(binding, it) }
    }
  }
}

// A finding in one line.
pub data Verdict { is_contradiction: Bool, text: Text }

pub fn Finding.verdict(self, own: ClaimId) -> Verdict {
  claim result.is_contradiction == (self is :contradicts(_))

  named = wording.claim_numbers(@named_claims(own))
  match self {
    :joins => Verdict { is_contradiction: false, text: "Fits the accepted claims" }
    :follows(_) => Verdict { is_contradiction: false, text: "Already follows from {named}" }
    :contradicts(_) => Verdict { is_contradiction: true, text: "Contradicts {named}" }
  }
}
