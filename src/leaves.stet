// Listing the leaves that survive.
import calls { Edit, Seen }
import server/backend { Tx, User }
import ../share/link { LeafId }
import ../share/names
import ./access
import ./account
import ./account { Byline }
import ./labels
import ./records { Leaf }
import ./revisions
import ./state { State }
import ./workbench { Workbench }

pub type LeafDetails = records.LeafDetails
pub type Collection = records.Collection

pub data LeafPage {
  bench: Workbench,
  details: LeafDetails,
  added_by: Byline,
  is_removed: Bool,
  may_change: Bool,
  record: List<revisions.Entry>,
}

export query get(user: User, db: State, id: LeafId) -> LeafPage {
  leaf = access.leaf(db, id)
  LeafPage {
    bench: workbench.load(db, user, leaf.manuscript_id),
    details: leaf.details,
    added_by: account.byline(db, leaf.added_by),
    is_removed: leaf.is_removed,
    may_change: access.may_change(user, leaf.added_by) and not leaf.is_removed,
    record: revisions.of_leaf(db, id),
  }
}

// Returns the name of each collection that holds a leaf of any manuscript.
export query collections(_user: User, db: State) -> List<Text> {
  var names = Set<Text>()
  for row in db.leaves.all_by(it => it.shelfmark) { _ = names.add(row.value().details.collection) }
  names.keys()
}

export mutation add(
  user: User,
  edit db: State,
  manuscript_id: Int,
  details: LeafDetails,
) -> LeafId {
  // A leaf is only refused for a label that another one really has.
  claim succeeds
    == ((old db).manuscripts.row(manuscript_id) is not none
      and labels.are_free(old db, (old db).last_leaf_id + 1, Leaf {
        manuscript_id,
        details,
        added_by: user.id,
      }))

  _ = access.manuscript(db, manuscript_id)
  insert(edit db, Leaf { manuscript_id, details, added_by: user.id })
}

pub fn insert(edit db: State, leaf: Leaf) -> LeafId {
  claim if succeeds {
    (old db).leaves.row(result) is none
      and identical(db.leaves.row(result), some(leaf))
      and db.leaves.differs_only_at((old db).leaves, result)
      and labels.are_free(old db, result, leaf)
  }

  id = db.last_leaf_id + 1
  check_is_distinct(db, id, leaf)
  db.last_leaf_id = id
  db.leaves.insert(id, leaf)
  id
}

export mutation update(
  user: User,
  edit db: State,
  edit tx: Tx,
  id: LeafId,
  change: Edit<LeafDetails>,
) -> LeafDetails {
  var leaf = access.leaf_to_change(db, user, id)
  details = change.over(leaf.details)
  if identity(details) != identity(leaf.details) { access.check_may_rename(db, user, id) }
  leaf.details = details
  check_is_distinct(db, id, leaf)
  revisions.save_leaf(edit db, tx, id, leaf)
  leaf.details
}

fn identity(details: LeafDetails) -> (Text, Text, Text) {
  (details.name, details.collection, details.shelfmark)
}

// The row stays, so that old claims about the leaf can still be read. Its photographs go, since
// nobody could remove them later.
export mutation remove(
  user: User,
  edit db: State,
  edit tx: Tx,
  id: LeafId,
  seen: Seen<LeafDetails>,
) {
  leaf = access.leaf_to_change(db, user, id)
  seen.check_unchanged(leaf.details)
  if db.claims_about(id).any(it => it.is_in_play()) {
    fail calls.invalid("A leaf can't be removed while an open or accepted claim is about it.")
  }

  revisions.save_leaf(edit db, tx, id, Leaf { ..leaf, photos: [], is_removed: true })
}

// `State.rules` would refuse these too, but wouldn't say which leaf is in the way.
fn check_is_distinct(db: State, id: LeafId, leaf: Leaf) {
  claim succeeds
    == ((keeps_shelfmark(leaf, db.leaves.row(id)) or not labels.shelfmark_is_taken(db, id, leaf))
      and (keeps_name(leaf, db.leaves.row(id)) or not labels.name_is_taken(db, id, leaf)))

  saved = db.leaves.get(id)
  same_shelfmark = db.leaves.all_with_key(it => it.shelfmark, leaf.shelfmark_key()).keys()
  if not keeps_shelfmark(leaf, saved)
      and same_shelfmark.first_where(it => it != id) is some(other_id) {
    other = access.leaf(db, other_id)
    title = access.manuscript(db, other.manuscript_id).details.title
    fail calls.invalid(
      "That leaf is already listed, as “{names.shown(other.details.name)}” in {title}. If several leaves share a shelfmark, add the folio.",
      field: "shelfmark",
    )
  }

  same_name = db.leaves.all_with_key(it => it.name, leaf.name_key()).keys()
  if not keeps_name(leaf, saved) and same_name.any(it => it != id) {
    fail calls.invalid("Another leaf of this manuscript has that name.", field: "name")
  }
}

// Whether the leaf was already listed with this collection and shelfmark, typed in just this way.
fn keeps_shelfmark(leaf: Leaf, saved: Leaf?) -> Bool {
  saved is some(was)
    and was.details.collection == leaf.details.collection
    and was.details.shelfmark == leaf.details.shelfmark
}

fn keeps_name(leaf: Leaf, saved: Leaf?) -> Bool {
  saved is some(was) and was.details.name == leaf.details.name
}
