// What it means for two saved leaves to be taken for each other. This is only for proofs. It reads
// the rows themselves, and uses no index.
import ../share/link { LeafId }
import ./records { Leaf }
import ./state { State }

// `returns` spares each proof from showing that a key fits in memory.
spec fn share_a_shelfmark(a: Leaf, b: Leaf) -> Bool {
  a.shelfmark_key() returns _
    and b.shelfmark_key() returns _
    and a.shelfmark_key() == b.shelfmark_key()
}

spec fn share_a_name(a: Leaf, b: Leaf) -> Bool {
  a.name_key() returns _ and b.name_key() returns _ and a.name_key() == b.name_key()
}

// Whether some listed leaf, other than `id`, has this one's collection and shelfmark.
pub spec fn shelfmark_is_taken(db: State, id: LeafId, leaf: Leaf) -> Bool {
  any other_id: LeafId {
    other_id != id
      and db.leaves.row(other_id) is some(other)
      and not other.is_removed
      and share_a_shelfmark(leaf, other)
  }
}

pub spec fn name_is_taken(db: State, id: LeafId, leaf: Leaf) -> Bool {
  any other_id: LeafId {
    other_id != id
      and db.leaves.row(other_id) is some(other)
      and not other.is_removed
      and share_a_name(leaf, other)
  }
}

pub spec fn are_free(db: State, id: LeafId, leaf: Leaf) -> Bool {
  not shelfmark_is_taken(db, id, leaf) and not name_is_taken(db, id, leaf)
}

// The harm that the rule is there to prevent. It says nothing of how a label was typed.
pub spec fn makes_no_twins(before: State, after: State) -> Bool {
  every a: LeafId {
    every b: LeafId {
      if are_twins(after, a, b) { are_twins(before, a, b) }
    }
  }
}

spec fn are_twins(db: State, a: LeafId, b: LeafId) -> Bool {
  a != b
    and db.leaves.row(a) is some(first)
    and not first.is_removed
    and db.leaves.row(b) is some(second)
    and not second.is_removed
    and share_a_shelfmark(first, second)
}

// Each listed leaf that's new or changed has a shelfmark and a name that no other has.
pub spec fn changed_leaves_are_distinct(before: State, after: State) -> Bool {
  every id: LeafId {
    if after.leaves.row(id) is some(leaf) and not leaf.is_removed {
      identical(before.leaves.row(id), some(leaf)) or are_free(after, id, leaf)
    }
  }
}

pub proof fn one_more_is_distinct(start: State, before: State, after: State, id: LeafId) {
  require changed_leaves_are_distinct(start, before)
  require after.leaves.differs_only_at(before.leaves, id)
  require after.leaves.row(id) is some(leaf) and are_free(before, id, leaf)
  claim changed_leaves_are_distinct(start, after)
}
