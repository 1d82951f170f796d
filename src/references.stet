// What it means for the saved rows to refer to each other rightly. This is only for proofs.
import ../share/link { ClaimId, LeafId }
import ./records { Claim }
import ./state { State }

pub spec fn are_whole(db: State) -> Bool {
  (every id: LeafId {
    if db.leaves.row(id) is some(leaf) { db.manuscripts.row(leaf.manuscript_id) is not none }
  })
    and every id: ClaimId {
      if db.claims.row(id) is some(saved) {
        may_name(db, saved, saved.statement.earlier) and may_name(db, saved, saved.statement.later)
      }
    }
}

// The leaf is its manuscript's, and is still listed if the claim is open or accepted.
spec fn may_name(db: State, saved: Claim, id: LeafId) -> Bool {
  db.leaves.row(id) is some(leaf)
    and leaf.manuscript_id == saved.manuscript_id
    and if saved.standing is :open | :accepted(_) { not leaf.is_removed }
}

pub spec fn is_listed(db: State, manuscript_id: Int, id: LeafId) -> Bool {
  db.leaves.row(id) is some(leaf) and leaf.manuscript_id == manuscript_id and not leaf.is_removed
}

pub proof fn a_new_server_is_whole() { claim are_whole(State {}) }
