// What it means for the saved claims to agree. This is only for proofs. It reads the rows
// themselves, and uses no index and none of the code that it judges.
import ../share/link { Binding, ClaimId, Link, is_a_book, obeys }
import ./records { Claim }
import ./state { State }

pub spec fn link_in(id: ClaimId, saved: Claim) -> Link {
  Link {
    id,
    earlier: saved.statement.earlier,
    later: saved.statement.later,
    distance: saved.statement.distance,
  }
}

pub spec fn is_accepted_in(saved: Claim, manuscript_id: Int) -> Bool {
  saved.manuscript_id == manuscript_id and saved.standing is :accepted(_)
}

pub spec fn is_accepted_link(db: State, manuscript_id: Int, link: Link) -> Bool {
  db.claims.row(link.id) is some(saved)
    and is_accepted_in(saved, manuscript_id)
    and link == link_in(link.id, saved)
}

// Whether the book could have been bound like this, if all its accepted claims are true.
pub spec fn allows(db: State, manuscript_id: Int, binding: Binding) -> Bool {
  is_a_book(binding) and every id: ClaimId {
    if db.claims.row(id) is some(saved) and is_accepted_in(saved, manuscript_id) {
      obeys(binding, link_in(id, saved))
    }
  }
}

// A binding gives each leaf one position, and no two the same.
pub spec fn has_a_book(db: State, manuscript_id: Int) -> Bool {
  any binding: Binding { allows(db, manuscript_id, binding) }
}

pub spec fn all_have_books(db: State) -> Bool {
  every manuscript_id: Int { has_a_book(db, manuscript_id) }
}

pub spec fn has_only_distances(db: State, manuscript_id: Int) -> Bool {
  every id: ClaimId {
    if db.claims.row(id) is some(saved) and is_accepted_in(saved, manuscript_id) {
      saved.statement.distance is not none
    }
  }
}

// Whether it has a book that takes no search to find, since it's saved or there are only distances.
pub spec fn shows_a_book(db: State, manuscript_id: Int) -> Bool {
  (has_only_distances(db, manuscript_id) and has_a_book(db, manuscript_id))
    or (db.books.row(manuscript_id) is some(book) and allows(db, manuscript_id, book.binding()))
}

pub spec fn all_show_books(db: State) -> Bool {
  every manuscript_id: Int { shows_a_book(db, manuscript_id) }
}

// Whether the manuscript has an accepted claim that it didn't have before.
pub spec fn gains_a_claim(before: State, after: State, manuscript_id: Int) -> Bool {
  any id: ClaimId {
    after.claims.row(id) is some(now)
      and is_accepted_in(now, manuscript_id)
      and not (before.claims.row(id) is some(was)
        and is_accepted_in(was, manuscript_id)
        and was.statement == now.statement)
  }
}

// Whether it has gained a claim, or its saved book has changed.
pub spec fn is_at_risk(before: State, after: State, manuscript_id: Int) -> Bool {
  gains_a_claim(before, after, manuscript_id)
    or not identical(after.books.row(manuscript_id), before.books.row(manuscript_id))
}

pub proof fn a_new_server_agrees() {
  claim all_have_books(State {}) and all_show_books(State {})

  prove every manuscript_id: Int { allows(State {}, manuscript_id, Binding()) }
}

// Retiring a claim, or adding one that isn't accepted, never spoils a book.
pub proof fn only_gains_matter(before: State, after: State) {
  claim every manuscript_id: Int {
    if has_a_book(before, manuscript_id) and not gains_a_claim(before, after, manuscript_id) {
      has_a_book(after, manuscript_id)
    }
  }

  claim every manuscript_id: Int {
    if shows_a_book(before, manuscript_id) and not is_at_risk(before, after, manuscript_id) {
      shows_a_book(after, manuscript_id)
    }
  }
}
