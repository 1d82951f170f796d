// Who may do what. Everyone who is signed in may read everything. Mutations get the rows that they
// change from these functions, and don't test the user themselves.
import calls
import server/backend { User }
import ../share/link { ClaimId, LeafId }
import ./records { Claim, Leaf, Manuscript }
import ./roles { Role }
import ./state { State }

pub fn is_editor(user: User) -> Bool { user.role >= Role.editor.rank() }

// Whether `user` may edit or remove something that was added by `owner_id`.
pub fn may_change(user: User, owner_id: Str) -> Bool { user.id == owner_id or is_editor(user) }

pub fn manuscript(db: State, id: Int) -> Manuscript {
  db.manuscripts.get(id)
    else fail calls.not_found("There's no such manuscript. It may have been deleted.")
}

pub fn manuscript_to_change(db: State, user: User, id: Int) -> Manuscript {
  saved = manuscript(db, id)
  if not may_change(user, saved.added_by) {
    fail calls.forbidden("Only an editor or whoever added this manuscript can change it.")
  }

  saved
}

// Deleting a manuscript deletes its removed leaves too.
pub fn check_may_delete_leaves(db: State, user: User, manuscript_id: Int) {
  leaves = db.leaves.all_with_key(it => it.manuscript, manuscript_id).values()
  if not leaves.all(it => may_change(user, it.added_by)) {
    fail calls.forbidden(
      "Only an editor can delete a manuscript that has other people's removed leaves."
    )
  }
}

pub fn leaf(db: State, id: LeafId) -> Leaf {
  db.leaves.get(id) else fail calls.not_found("There's no such leaf.")
}

pub fn leaf_to_change(db: State, user: User, id: LeafId) -> Leaf {
  saved = leaf(db, id)
  if not may_change(user, saved.added_by) {
    fail calls.forbidden("Only an editor or whoever listed this leaf can change it.")
  }

  if saved.is_removed { fail calls.invalid("That leaf has been removed.") }
  saved
}

// Turning a leaf into a different one would change what every claim about it says.
pub fn check_may_rename(db: State, user: User, id: LeafId) {
  if not is_editor(user) and not db.claims_about(id).is_empty() {
    fail calls.forbidden(
      "Claims have been made about this leaf, so only an editor can change its name, collection or shelfmark."
    )
  }
}

pub fn any_claim(db: State, id: ClaimId) -> Claim {
  db.claims.get(id) else fail calls.not_found("There's no claim #{id}.")
}

// A screen may be out of date, so this says what has happened to the claim meanwhile.
pub fn open_claim(db: State, id: ClaimId) -> Claim {
  saved = any_claim(db, id)
  if saved.standing is not :open {
    fail calls.invalid("Claim #{id} has already been {saved.status().name}.")
  }

  saved
}

pub fn is_author(user: User, saved: Claim) -> Bool { saved.author_id == user.id }

pub fn claim_to_withdraw(db: State, user: User, id: ClaimId) -> Claim {
  if not is_author(user, any_claim(db, id)) {
    fail calls.forbidden("Only its author can withdraw a claim.")
  }

  open_claim(db, id)
}

// One that has already gone is no trouble, since that's what the user wanted.
pub fn check_may_remove_remark(db: State, user: User, key: (ClaimId, Text)) {
  if db.remarks.get(key) is some(saved) and not may_change(user, saved.author_id) {
    fail calls.forbidden("Only an editor or its author can remove a remark.")
  }
}
