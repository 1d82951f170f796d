// Which accepted claims may be retired to make way for a new one. The page offers just these, and
// the server refuses any others.
import ./finding
import ./link { ClaimId, Link }
import ./placing { Placing }

// Returns those of the chosen claims that are in the link's way, in order. Those are the ones that
// its contradiction names, then the ones that it names once those are gone, and so on.
pub fn in_the_way(placing: Placing, link: Link, chosen: [ClaimId]) -> List<ClaimId> {
  var found = List<ClaimId>()
  while chosen.any(id => not found.has(id)) {
    named = finding.objections(placing.without(found), link).filter(id => chosen.has(id))
    if named.is_empty() { break }
    found.append(named)
  }

  found.sorted()
}
