// All that the page needs to draw one manuscript, as it stood at one moment.
import server/backend { User }
import ../share/book { Book }
import ../share/link { ClaimId, LeafId, Link }
import ../share/terms { EvidenceKind, Side, Status }
import ./access
import ./account
import ./account { Byline }
import ./agreement
import ./records { Claim, Leaf, ManuscriptDetails }
import ./state { State }

pub data LeafLabel {
  key id: LeafId,
  name: Text,
  collection: Text,
  shelfmark: Text,
  contents: Text,
  first_words: Text,
  last_words: Text,
  recto_photo: Text?,
  verso_photo: Text?,
  is_removed: Bool,
}

pub data ClaimLine {
  link: Link,
  status: Status,
  kind: EvidenceKind,
  author: Byline,
  proposed_at: Moment,
}

pub data Workbench {
  id: Int,
  details: ManuscriptDetails,
  may_change: Bool,
  leaves: List<LeafLabel>,
  claims: List<ClaimLine>,
  book: Book,  // The page's tests of a claim start from this, as the server's do.
}

export query get(user: User, db: State, id: Int) -> Workbench { load(db, user, id) }

pub fn load(db: State, user: User, id: Int) -> Workbench {
  // The claims that it calls accepted are just the manuscript's saved ones that are.
  claim if succeeds {
    every link: Link {
      lists_as_accepted(result.claims, link) == agreement.is_accepted_link(db, id, link)
    }
  }

  manuscript = access.manuscript(db, id)
  var lines = List<ClaimLine>()
  for row in db.claims.all_with_key(it => it.manuscript, id) {
    invariant every link: Link {
      lists_as_accepted(lines, link)
        == (not _rest.rows_left().has(link.id) and agreement.is_accepted_link(db, id, link))
    }

    lines.push(line(db, row.key(), row.value()))
  }

  Workbench {
    id,
    details: manuscript.details,
    may_change: access.may_change(user, manuscript.added_by),
    leaves: db.leaves
      .all_with_key(it => it.manuscript, id)
      .map(row => label(row.key(), row.value())),
    claims: lines,
    book: db.book(id),
  }
}

spec fn lists_as_accepted(lines: [ClaimLine], link: Link) -> Bool {
  any it in lines { it.status is :accepted and it.link == link }
}

fn label(id: LeafId, leaf: Leaf) -> LeafLabel {
  records.LeafDetails { name, collection, shelfmark, contents, first_words, last_words, .. } =
    leaf.details
  LeafLabel {
    id,
    name,
    collection,
    shelfmark,
    contents,
    first_words,
    last_words,
    recto_photo: photo_id(leaf, :recto),
    verso_photo: photo_id(leaf, :verso),
    is_removed: leaf.is_removed,
  }
}

fn photo_id(leaf: Leaf, side: Side) -> Text? {
  leaf.photos.first_where(photo => photo.side == side)?.id
}

fn line(db: State, id: ClaimId, saved: Claim) -> ClaimLine {
  ClaimLine {
    link: saved.link(id),
    status: saved.status(),
    kind: saved.statement.kind,
    author: account.byline(db, saved.author_id),
    proposed_at: saved.proposed_at,
  }
}
