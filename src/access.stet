// Who may do what. Everyone who is signed in may read everything. Mutations get the rows that they
// change from these functions, and don't test the user themselves.
import calls
import server/backend { User }
import ../share/link { LeafId }
import ./records { Leaf, Manuscript }
import ./roles { Role }
import ./state { State }

pub fn is_editor(user: User) -> Bool { user.role >= Role.editor.rank() }

// Whether `user` may edit or remove something that was added by `owner_id`.
pub fn may_change(user: User, owner_id: Str) -> Bool { user.id == owner_id or is_editor(user) }

pub fn manuscript(db: State, id: Int) -> Manuscript {
  db.manuscripts.get(id)
    else fail calls.not_found("There's no such manuscript. It may have been deleted.")
}

pub fn manuscript_to_change(db: State, user: User, id: Int) -> Manuscript {
  saved = manuscript(db, id)
  if not may_change(user, saved.added_by) {
    fail calls.forbidden("Only an editor or whoever added this manuscript can change it.")
  }

  saved
}

pub fn leaf(db: State, id: LeafId) -> Leaf {
  db.leaves.get(id) else fail calls.not_found("There's no such leaf.")
}

pub fn leaf_to_change(db: State, user: User, id: LeafId) -> Leaf {
  saved = leaf(db, id)
  if not may_change(user, saved.added_by) {
    fail calls.forbidden("Only an editor or whoever listed this leaf can change it.")
  }

  if saved.is_removed { fail calls.invalid("That leaf has been removed.") }
  saved
}
