// The discussion under a claim. A claim can't be reworded, so more evidence goes here too.
import server/backend { Tx, User }
import ../share/link { ClaimId }
import ./access
import ./account
import ./account { Byline }
import ./records
import ./state { State }

pub type RemarkText = records.RemarkText

pub data Remark { key id: Text, text: Text, author: Byline, at: Moment, may_remove: Bool }

// Gives the oldest first.
export query list(user: User, db: State, claim_id: ClaimId) -> List<Remark> {
  db.remarks.all().under(claim_id).map(row => {
    saved = row.value()
    Remark {
      id: row.key().1,
      text: saved.text,
      author: account.byline(db, saved.author_id),
      at: saved.at,
      may_remove: access.may_change(user, saved.author_id),
    }
  })
}

export mutation add(user: User, edit db: State, edit tx: Tx, claim_id: ClaimId, text: RemarkText) {
  _ = access.any_claim(db, claim_id)
  db.remarks.insert((claim_id, tx.new_id()), records.Remark {
    text,
    author_id: user.id,
    at: tx.now,
  })
}

// A remark never changes, so its id is enough to say which was meant.
export mutation remove(user: User, edit db: State, claim_id: ClaimId, id: Text) {
  access.check_may_remove_remark(db, user, (claim_id, id))
  db.remarks.remove((claim_id, id))
}
