// The terms that the claims in rulings.stet use. This is only for proofs.
import ../share/chains
import ../share/link { Binding, ClaimId, Link, are_distances, is_a_book, obeys }
import ../share/retiring { clears }
import ./agreement { has_only_distances, is_accepted_in, is_accepted_link, link_in }
import ./records { Claim, Ruling }
import ./state { State }

// Whether one book could obey the claim, and all its manuscript's accepted ones that aren't
// retired.
pub spec fn fits_without(db: State, id: ClaimId, saved: Claim, retired: [ClaimId]) -> Bool {
  opaque

  any binding: Binding {
    is_a_book(binding) and obeys(binding, link_in(id, saved)) and every key: ClaimId {
      if db.claims.row(key) is some(other) and is_accepted_in(other, saved.manuscript_id) {
        retired.has(key) or obeys(binding, link_in(key, other))
      }
    }
  }
}

// Whether the claim and all its manuscript's accepted ones are distances. Such a claim is never too
// tangled to test.
pub spec fn is_among_distances(db: State, saved: Claim) -> Bool {
  saved.statement.distance is not none and has_only_distances(db, saved.manuscript_id)
}

// Each is an accepted claim that's listed once, and the new one wouldn't fit if that stayed.
pub spec fn are_all_needed(db: State, id: ClaimId, saved: Claim, retiring: [ClaimId]) -> Bool {
  every i, older in retiring {
    not retiring[..i].has(older)
      and db.claims.row(older) is some(other)
      and is_accepted_in(other, saved.manuscript_id)
      and not fits_without(db, id, saved, retiring.filter(it => it != older))
  }
}

// Whether `older` is an accepted claim of the same manuscript.
pub spec fn is_accepted_beside(db: State, saved: Claim, older: ClaimId) -> Bool {
  db.claims.row(older) is some(other) and is_accepted_in(other, saved.manuscript_id)
}

// Whether `older` is an accepted claim in the same run as one of this claim's leaves.
pub spec fn is_touched(db: State, id: ClaimId, saved: Claim, older: ClaimId) -> Bool {
  opaque

  db.claims.row(older) is some(other)
    and is_accepted_in(other, saved.manuscript_id)
    and chains.touches(
      db.accepted(saved.manuscript_id).placing,
      link_in(id, saved),
      link_in(older, other),
    )
}

// A claim that was chosen has been retired by this ruling, and one that wasn't is as it was.
pub spec fn is_retired_if(is_chosen: Bool, before: Claim?, after: Claim?, ruling: Ruling) -> Bool {
  if not is_chosen { return after == before }
  before is some(was)
    and was.standing is :accepted(acceptance)
    and after == Claim { ..was, standing: :retired(acceptance, ruling) }
}

// If each of some claims has to go, then no fewer are enough.
pub proof fn needed_are_among(
  db: State,
  id: ClaimId,
  saved: Claim,
  needed: [ClaimId],
  enough: [ClaimId],
) {
  claim if are_all_needed(db, id, saved, needed)
      and fits_without(db, id, saved, enough)
      and every key in enough { needed.has(key) } {
    every older in needed { enough.has(older) }
  }

  prove every older in needed {
    if fits_without(db, id, saved, enough)
        and every key in enough { needed.has(key) and key != older } {
      fits_without(db, id, saved, needed.filter(it => it != older))
    }
  }
}

// What's said of a manuscript's accepted links is so of its saved claims.
pub proof fn links_stand_for_rows(
  db: State,
  id: ClaimId,
  saved: Claim,
  links: [Link],
  retired: [ClaimId],
) {
  require every link: Link {
    links.has(link) == is_accepted_link(db, saved.manuscript_id, link)
  }

  claim are_distances(links) == has_only_distances(db, saved.manuscript_id)
  claim clears(retired, links, link_in(id, saved)) == fits_without(db, id, saved, retired)

  prove every key: ClaimId {
    if db.claims.row(key) is some(other) and is_accepted_in(other, saved.manuscript_id) {
      links.has(link_in(key, other))
    }
  }

  prove every binding: Binding {
    (every it in links { retired.has(it.id) or obeys(binding, it) }) == every key: ClaimId {
      if db.claims.row(key) is some(other) and is_accepted_in(other, saved.manuscript_id) {
        retired.has(key) or obeys(binding, link_in(key, other))
      }
    }
  }
}
