// What each rule in state.stet means. Each of these compares the State before a change with the
// State after it, and reads only the rows that the change could have made wrong.
import server/members { Members }
import ../share/link { Binding, ClaimId, LeafId }
import ../share/placing { Placing }
import ../share/terms { LeafField }
import ./agreement
import ./labels
import ./records { Change, Claim, Leaf, Ruling, Standing }
import ./state { State }

// ## Who may change what

pub fn adds_in_own_name(before: State, after: State, user_id: Str) -> Bool {
  after.manuscripts.all_new_values(before.manuscripts, it => it.added_by, id => id == user_id)
    and after.leaves.all_new_values(before.leaves, it => it.added_by, id => id == user_id)
    and after.claims.all_new_values(before.claims, it => it.author_id, id => id == user_id)
    and after.remarks.all_new_values(before.remarks, it => it.author_id, id => id == user_id)
}

pub fn changes_only_own_rows(before: State, after: State, user_id: Str) -> Bool {
  after.manuscripts.all_old_rows(before.manuscripts, it => it.added_by == user_id)
    and after.remarks.all_old_rows(before.remarks, it => it.author_id == user_id)
    and after.leaves.all_old_rows(before.leaves, it => it.added_by == user_id)
}

// An editor may correct or remove what others added, but can't put words in their mouths or take
// their work.
pub fn keeps_authorship(before: State, after: State) -> Bool {
  after.remarks.all_changes(
    before.remarks,
    (_, was, now) => was is none or now is none or now == was,
  )
    and after.manuscripts.all_changes(before.manuscripts, (_, was, now) => {
      was is none or now is none or now?.added_by == was?.added_by
    })
    and after.leaves.all_changes(before.leaves, (_, was, now) => {
      was is none or now is none or now?.added_by == was?.added_by
    })
}

pub fn renames_no_claimed_leaf(before: State, after: State) -> Bool {
  after.leaves.all_changes(before.leaves, (id, old_leaf, new_leaf) => {
    (some(was), some(now)) = (old_leaf, new_leaf) else return true
    (typed_shelfmark(now) == typed_shelfmark(was) and typed_name(now) == typed_name(was))
      or before.claims_about(id).is_empty()
  })
}

pub fn changes_only_standings(before: State, after: State) -> Bool {
  after.claims.all_changes(before.claims, (_, old_claim, new_claim) => {
    was = old_claim else return true
    new_claim is some(now) and now == Claim { ..was, standing: now.standing }
  })
}

// A new claim counts as having been open.
pub fn moves_claims_in_order(before: State, after: State, user_id: Str, is_editor: Bool) -> Bool {
  after.claims.all_changes(before.claims, (_, old_claim, new_claim) => {
    now = new_claim else return true
    was = old_claim?.standing else Standing.open
    may_move(was, now.standing, user_id, is_editor, is_author: now.author_id == user_id)
  })
}

fn may_move(
  was: Standing,
  now: Standing,
  user_id: Str,
  is_editor: Bool,
  is_author: Bool = false,
) -> Bool {
  match (was, now) {
    (:open, :withdrawn(_)) => is_author
    (:open, :accepted(ruling)) | (:open, :rejected(ruling)) =>
      is_editor and ruling.editor_id == user_id
    (:accepted(acceptance), :retired(kept, ruling)) =>
      is_editor and ruling.editor_id == user_id and kept == acceptance
    else => was == now
  }
}

// ## What the record keeps

pub fn gives_reasons(before: State, after: State) -> Bool {
  after.claims.all_new_values(
    before.claims,
    it => it.standing,
    standing => match standing {
      :rejected(ruling) | :retired(_, ruling) => not ruling.reason.is_blank()
      else => true
    },
  )
}

// So the record can't say that a claim gave way to one that didn't take its place.
pub fn retires_only_for_accepted(before: State, after: State) -> Bool {
  after.claims.all_changes(before.claims, (_, _, new_claim) => {
    now = new_claim else return true
    :retired(_, Ruling { in_favor_of: some(id), .. }) = now.standing else return true
    after.claims.get(id) is some(successor)
      and successor.manuscript_id == now.manuscript_id
      and successor.standing is :accepted(_)
      and before.claims.get(id)?.standing is not some(:accepted(_))
  })
}

// A listed leaf stays in its manuscript, and loses its photographs when it's removed. After that it
// never changes, and is only deleted along with its manuscript.
pub fn moves_leaves_in_order(before: State, after: State) -> Bool {
  after.leaves.all_changes(before.leaves, (_, old_leaf, new_leaf) => {
    was = old_leaf else return true
    now = new_leaf else return was.is_removed and not after.manuscripts.has(was.manuscript_id)
    not was.is_removed
      and now.manuscript_id == was.manuscript_id
      and (not now.is_removed or now.photos.is_empty())
  })
}

// ## Changes to a leaf that has claims

pub fn records_changes_to_leaves(before: State, after: State) -> Bool {
  after.leaves.all_changes(before.leaves, (id, old_leaf, new_leaf) => {
    (some(was), some(now)) = (old_leaf, new_leaf) else return true
    revision = after.revisions.get((id, after.last_revision))
    recorded = if after.last_revision > before.last_revision {
      revision?.changes else []
    } else {
      []
    }

    before.claims_about(id).is_empty() or leaves_nothing_out(recorded, was, now)
  })
}

pub fn leaves_nothing_out(changes: [Change], was: Leaf, now: Leaf) -> Bool {
  LeafField.all.all(field => {
    (old_text, new_text) = (text_of(was, field), text_of(now, field))
    old_text == new_text or changes.has(:reworded(field, old_text, new_text))
  })
    and was.photos.all(it => now.photos.has(it) or changes.has(:photo_removed(it.side)))
    and now.photos.all(it => was.photos.has(it) or changes.has(:photo_added(it.side)))
    and (was.is_removed == now.is_removed or changes.has(:leaf_removed))
}

// A new revision comes after all the others, and says who did just what to its leaf, and when.
pub fn adds_only_true_revisions(before: State, after: State, user_id: Str, at: Moment) -> Bool {
  after.last_revision >= before.last_revision
    and after.revisions.all_changes(before.revisions, ((id, number), old_row, new_row) => {
      (none, some(revision)) = (old_row, new_row) else return false
      (some(was), some(now)) = (before.leaves.get(id), after.leaves.get(id)) else return false
      before.last_revision < number <= after.last_revision
        and revision.user_id == user_id
        and revision.at == at
        and revision.changes.all(change => has_happened(change, was, now))
    })
}

pub fn places_events_among_revisions(before: State, after: State) -> Bool {
  after.events.all_changes(
    before.events,
    (_, was, now) => was is none and now == after.last_revision,
  )
    and after.claims.all_changes(before.claims, (id, was, new_claim) => {
      now = new_claim else return true
      was?.status() == now.status() or after.events.has((id, now.status().name))
    })
}

pub fn has_happened(change: Change, was: Leaf, now: Leaf) -> Bool {
  match change {
    :reworded(field, old_text, new_text) =>
      old_text != new_text and old_text == text_of(was, field) and new_text == text_of(now, field)
    :photo_added(side) => now.photos.any(it => it.side == side and not was.photos.has(it))
    :photo_removed(side) => was.photos.any(it => it.side == side and not now.photos.has(it))
    :leaf_removed => now.is_removed and not was.is_removed
  }
}

fn text_of(leaf: Leaf, field: LeafField) -> Text {
  match field {
    :short_name => leaf.details.name
    :collection => leaf.details.collection
    :shelfmark => leaf.details.shelfmark
    :first_words => leaf.details.first_words
    :last_words => leaf.details.last_words
  }
}

// ## Telling people apart

pub fn keeps_account_numbers(before: State, after: State) -> Bool {
  after.accounts.all_changes(before.accounts, (_, was, now) => {
    was is none or now?.user_id == was?.user_id
  })
}

pub fn enrolls_accounts(before: State, after: State, everyone: Members) -> Bool {
  after.names.all_changes(before.names, (id, was, _) => {
    was is not none or is_enrolled(after, everyone, id)
  })
    and after.accounts.all_changes(before.accounts, (_, _, now) => {
      is_enrolled(after, everyone, now?.user_id else return true)
    })
    and everyone.new_roles().all(it => is_enrolled(after, everyone, it.id))
}

fn is_enrolled(db: State, everyone: Members, id: Str) -> Bool {
  db.accounts.find(it => it.user_id, id) is some((_, account))
    and everyone.get(id)?.role == account.rank
}

// ## Telling leaves apart

// A label that's left as it was isn't tested, so two saved leaves that share one can be corrected.
// This doesn't use the helpers in leaves.stet, since one slip there would then fool both.
pub fn gives_only_free_labels(before: State, after: State) -> Bool {
  after.leaves.all_changes(before.leaves, (id, old_leaf, new_leaf) => {
    now = new_leaf else return true
    if now.is_removed { return true }
    has_own_shelfmark = is_alone_with_shelfmark(after, id, now)
    has_own_name = is_alone_with_name(after, id, now)
    if old_leaf is some(was) and not was.is_removed {
      (has_own_shelfmark or typed_shelfmark(now) == typed_shelfmark(was))
        and (has_own_name or typed_name(now) == typed_name(was))
    } else {
      has_own_shelfmark and has_own_name
    }
  })
}

fn is_alone_with_shelfmark(db: State, id: LeafId, leaf: Leaf) -> Bool {
  claim result == not labels.shelfmark_is_taken(db, id, leaf)

  db.leaves.all_with_key(it => it.shelfmark, leaf.shelfmark_key()).keys().all(it => it == id)
}

fn is_alone_with_name(db: State, id: LeafId, leaf: Leaf) -> Bool {
  claim result == not labels.name_is_taken(db, id, leaf)

  db.leaves.all_with_key(it => it.name, leaf.name_key()).keys().all(it => it == id)
}

fn typed_shelfmark(leaf: Leaf) -> (Text, Text) { (leaf.details.collection, leaf.details.shelfmark) }
fn typed_name(leaf: Leaf) -> (Int, Text) { (leaf.manuscript_id, leaf.details.name) }

// ## How the rows agree

// share/placing.stet proves what it means for a manuscript's links to have a Placing, and
// share/book.stet for a book to bear them out. Neither searches, so no limit of effort applies.
pub fn accepted_claims_agree(before: State, after: State) -> Bool {
  after.claims.all_new_values(
    before.claims,
    saved => (saved.manuscript_id, saved.status()),
    ((id, status)) => status != :accepted or can_be_placed(after, id),
  ) and after.books.all_changes(before.books, (id, _, _) => can_be_placed(after, id))
}

// When a release starts, `before` is empty. The rule above tests every manuscript then too, but a
// proof can only follow that in a plain loop.
pub fn stored_claims_agree(before: State, after: State) -> Bool {
  claim result
    == ((any id: ClaimId { before.claims.row(id) is not none }) or agreement.all_show_books(after))

  if before.claims.size() > 0 { return true }
  var tested = Set<Int>()
  for row in after.claims.all() {
    invariant every id in tested { agreement.shows_a_book(after, id) }
    invariant every id: ClaimId {
      if after.claims.row(id) is some(saved) {
        _rest.rows_left().has(id) or tested.has(saved.manuscript_id)
      }
    }

    manuscript_id = row.value().manuscript_id
    if tested.add(manuscript_id) and not can_be_placed(after, manuscript_id) { return false }
  }

  prove every id: Int { tested.has(id) or agreement.allows(after, id, Binding()) }
  true
}

fn can_be_placed(db: State, manuscript_id: Int) -> Bool {
  claim result == agreement.shows_a_book(db, manuscript_id)

  links = db.accepted_links(manuscript_id)
  if links.all(link => link.is_distance()) { return Placing.of(links) is not none }
  db.book(manuscript_id).bears_out(links)
}

pub fn leaves_have_manuscripts(before: State, after: State) -> Bool {
  after.leaves.all_new_values(
    before.leaves,
    it => it.manuscript_id,
    id => after.manuscripts.has(id),
  )
    and after.manuscripts.all_changes(before.manuscripts, (id, _, _) => {
      after.manuscripts.has(id) or after.leaves.count_by(it => it.manuscript, id) == 0
    })
}

pub fn claims_have_leaves(before: State, after: State) -> Bool {
  after.claims.all_changes(before.claims, (_, _, row) => has_leaves(after, row else return true))
    and after.leaves.all_changes(before.leaves, (id, _, _) => {
      after.claims_about(id).all(saved => has_leaves(after, saved))
    })
}

// A leaf may only have been removed if the claim is no longer in play.
fn has_leaves(db: State, saved: Claim) -> Bool {
  [saved.statement.earlier, saved.statement.later].all(id => {
    leaf = db.leaves.get(id) else return false
    leaf.manuscript_id == saved.manuscript_id and not (leaf.is_removed and saved.is_in_play())
  })
}
