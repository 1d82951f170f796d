// The books that are being put back together.
import calls { Edit, Seen }
import server/backend { User }
import ./access
import ./records { Manuscript }
import ./state { State }

pub type ManuscriptDetails = records.ManuscriptDetails

pub data Overview { key id: Int, details: ManuscriptDetails }

export query list(_user: User, db: State) -> List<Overview> {
  db.manuscripts.all().map(row => Overview { id: row.key(), details: row.value().details })
}

export mutation add(user: User, edit db: State, details: ManuscriptDetails) -> Int {
  insert(edit db, Manuscript { details, added_by: user.id })
}

pub fn insert(edit db: State, manuscript: Manuscript) -> Int {
  db.last_manuscript_id += 1
  db.manuscripts.insert(db.last_manuscript_id, manuscript)
  db.last_manuscript_id
}

export mutation update(
  user: User,
  edit db: State,
  id: Int,
  change: Edit<ManuscriptDetails>,
) -> ManuscriptDetails {
  var manuscript = access.manuscript_to_change(db, user, id)
  manuscript.details = change.over(manuscript.details)
  db.manuscripts.put(id, manuscript)
  manuscript.details
}

// This is for one that was added by mistake, and takes nobody's work with it.
export mutation delete(user: User, edit db: State, id: Int, seen: Seen<ManuscriptDetails>) {
  seen.check_unchanged(access.manuscript_to_change(db, user, id).details)
  if db.claims.count_by(it => it.manuscript, id) > 0 {
    fail calls.invalid("Claims have been made about this manuscript, so it's kept for the record.")
  }

  for leaf_id in db.leaves.all_with_key(it => it.manuscript, id).keys() {
    if not access.leaf(db, leaf_id).is_removed {
      fail calls.invalid("This manuscript isn't empty. Remove its leaves first.")
    }

    db.leaves.remove(leaf_id)
  }

  db.manuscripts.remove(id)
}
