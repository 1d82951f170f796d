// The books that are being put back together.
import calls { Edit, Seen }
import server/backend { User }
import ../share/link { LeafId }
import ../share/runs
import ../share/runs { Run, Tally }
import ./access
import ./records { Manuscript }
import ./state { State }

pub type ManuscriptDetails = records.ManuscriptDetails

// `longest_run` has the offset of each of that run's leaves.
pub data Overview {
  key id: Int,
  title: Text,
  origin: Text,
  tally: Tally,
  longest_run: List<Int>,
  open_claims: Int,
}

export query list(_user: User, db: State) -> List<Overview> {
  db.manuscripts.all().map(row => overview(db, row.key(), row.value().details))
}

fn overview(db: State, id: Int, details: ManuscriptDetails) -> Overview {
  pieces = runs.all(db.accepted(id).placing, db.listed_leaves(id))
  Overview {
    id,
    title: details.title,
    origin: details.origin,
    tally: runs.tally(pieces),
    longest_run: longest_run(pieces),
    open_claims: db.claims.count_by(it => it.open, id),
  }
}

fn longest_run(pieces: [Run]) -> List<Int> {
  longest = pieces.max_by(run => run.spots.size) else return []
  if longest.is_loose() { [] } else { longest.spots.map(spot => spot.offset) }
}

export mutation add(user: User, edit db: State, details: ManuscriptDetails) -> Int {
  insert(edit db, Manuscript { details, added_by: user.id })
}

pub fn insert(edit db: State, manuscript: Manuscript) -> Int {
  db.last_manuscript_id += 1
  db.manuscripts.insert(db.last_manuscript_id, manuscript)
  db.last_manuscript_id
}

export mutation update(
  user: User,
  edit db: State,
  id: Int,
  change: Edit<ManuscriptDetails>,
) -> ManuscriptDetails {
  var manuscript = access.manuscript_to_change(db, user, id)
  manuscript.details = change.over(manuscript.details)
  db.manuscripts.put(id, manuscript)
  manuscript.details
}

// This is for one that was added by mistake.
export mutation delete(user: User, edit db: State, id: Int, seen: Seen<ManuscriptDetails>) {
  seen.check_unchanged(access.manuscript_to_change(db, user, id).details)
  if db.claims.count_by(it => it.manuscript, id) > 0 {
    fail calls.invalid("Claims have been made about this manuscript, so it's kept for the record.")
  }

  if not db.listed_leaves(id).is_empty() {
    fail calls.invalid("This manuscript isn't empty. Remove its leaves first.")
  }

  access.check_may_delete_leaves(db, user, id)
  leaf_ids = db.leaves.all_with_key(it => it.manuscript, id).keys()
  for done, leaf_id in leaf_ids {
    invariant every key: LeafId {
      identical(
        db.leaves.row(key),
        if leaf_ids[..done].has(key) { none } else { (old db).leaves.row(key) },
      )
    }

    db.leaves.remove(leaf_id)
  }

  db.manuscripts.remove(id)
}
