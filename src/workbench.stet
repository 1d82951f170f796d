// All that the page needs to draw one manuscript, as it stood at one moment.
import server/backend { User }
import ../share/link { LeafId }
import ./access
import ./records { Leaf, ManuscriptDetails }
import ./state { State }

pub data LeafLabel {
  key id: LeafId,
  name: Text,
  collection: Text,
  shelfmark: Text,
  contents: Text,
  is_removed: Bool,
}

pub data Workbench {
  id: Int,
  details: ManuscriptDetails,
  may_change: Bool,
  leaves: List<LeafLabel>,
}

export query get(user: User, db: State, id: Int) -> Workbench { load(db, user, id) }

pub fn load(db: State, user: User, id: Int) -> Workbench {
  manuscript = access.manuscript(db, id)
  Workbench {
    id,
    details: manuscript.details,
    may_change: access.may_change(user, manuscript.added_by),
    leaves: db.leaves
      .all_with_key(it => it.manuscript, id)
      .map(row => label(row.key(), row.value())),
  }
}

fn label(id: LeafId, leaf: Leaf) -> LeafLabel {
  records.LeafDetails { name, collection, shelfmark, contents, .. } = leaf.details
  LeafLabel { id, name, collection, shelfmark, contents, is_removed: leaf.is_removed }
}
