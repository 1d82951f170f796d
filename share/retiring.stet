// Which accepted claims may be retired to make way for a new one. The page offers just these, and
// the server refuses any others.
import ./accepted { Accepted }
import ./chains { touches }
import ./link { Binding, ClaimId, Link, fits_with, is_a_book, obeys }
import ./trial { Trial }

// Returns those of the chosen claims that are in the link's way, in order. Those are the ones that
// its contradiction names, then the ones that it names once those are gone, and so on.
pub fn in_the_way(accepted: Accepted, link: Link, chosen: [ClaimId]) -> List<ClaimId> {
  // Nothing is retired for a link that fits. Among distances, nothing is retired from a run that it
  // doesn't touch.
  claim if fits_with(accepted.links, link) { result.is_empty() }
  claim every id in result {
    chosen.has(id) and any it in accepted.links {
      it.id == id and if accepted.needs_no_search(link) { touches(accepted.placing, link, it) }
    }
  }

  // If retiring the chosen claims would clear the way, then retiring these is enough. That isn't
  // promised where a search may stop at its limit.
  claim if accepted.needs_no_search(link) and clears(chosen, accepted.links, link) {
    clears(result, accepted.links, link)
  }

  var found = List<ClaimId>()
  while chosen.any(id => not found.has(id)) {
    invariant if fits_with(accepted.links, link) { found.is_empty() }
    invariant every id in found {
      chosen.has(id) and any it in accepted.links {
        it.id == id and if accepted.needs_no_search(link) { touches(accepted.placing, link, it) }
      }
    }

    rest = accepted.without(found)
    named = Trial.of(rest, link).finding.objections().filter(id => chosen.has(id))
    prove if rest.needs_no_search(link)
        and clears(chosen, accepted.links, link)
        and named.is_empty() {
      fits_with(rest.links, link)
    }

    if named.is_empty() { break }
    found.append(named)
  }

  found.sorted()
}

// Whether one book could obey the link, and all the accepted links that aren't retired.
pub spec fn clears(retired: [ClaimId], accepted: [Link], link: Link) -> Bool {
  any binding: Binding {
    is_a_book(binding)
      and obeys(binding, link)
      and every it in accepted { retired.has(it.id) or obeys(binding, it) }
  }
}
