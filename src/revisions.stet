// The record of what happens to a leaf once a claim has been made about it.
import server/backend { Tx }
import ../share/link { LeafId }
import ../share/terms { LeafField }
import ./access
import ./account
import ./account { Byline }
import ./integrity
import ./records { Leaf, Revision }
import ./state { State }

pub type Change = records.Change

// One change, as a screen lists it. `revision` is the number of the save that made it.
pub data Entry { leaf: LeafId, revision: Int, change: Change, by: Byline, at: Moment }

// Returns those that came after the revision `since`, with the oldest first.
pub fn of_leaf(db: State, leaf: LeafId, since: Int = 0) -> List<Entry> {
  rows = db.revisions.all().under(leaf).after((leaf, since)).to_list()
  rows.flat_map((((_, revision), saved)) => {
    by = account.byline(db, saved.user_id)
    saved.changes.map(change => Entry { leaf, revision, change, by, at: saved.at })
  })
}

// Every mutation that changes a listed leaf saves it with this.
pub fn save_leaf(edit db: State, tx: Tx, id: LeafId, leaf: Leaf) {
  changes = changes_between(access.leaf(db, id), leaf)
  if not changes.is_empty() and not db.claims_about(id).is_empty() {
    db.last_revision += 1
    revision = Revision { changes, user_id: tx.user_id, at: tx.now }
    db.revisions.insert((id, db.last_revision), revision)
  }

  db.leaves.put(id, leaf)
}

// This calls nothing that the rules in integrity.stet do, since one slip would then fool both.
fn changes_between(was: Leaf, now: Leaf) -> List<Change> {
  claim if not was.is_removed { integrity.leaves_nothing_out(result, was, now) }
  claim every change in result { integrity.has_happened(change, was, now) }

  (before, after) = (was.details, now.details)
  rewording(:short_name, before.name, after.name)
    + rewording(:collection, before.collection, after.collection)
    + rewording(:shelfmark, before.shelfmark, after.shelfmark)
    + rewording(:first_words, before.first_words, after.first_words)
    + rewording(:last_words, before.last_words, after.last_words)
    + was.photos.filter(it => not now.photos.has(it)).map(it => Change.photo_removed(it.side))
    + now.photos.filter(it => not was.photos.has(it)).map(it => Change.photo_added(it.side))
    + if now.is_removed and not was.is_removed { [Change.leaf_removed] } else { [] }
}

fn rewording(field: LeafField, was: Str, now: Str) -> List<Change> {
  if was == now { [] } else { [:reworded(field, was, now)] }
}
