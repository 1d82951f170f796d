// The claims that are waiting for an editor, in all the manuscripts.
import server/backend { User }
import ../share/effort { Allowance }
import ../share/link { ClaimId }
import ../share/verdict { Verdict }
import ../share/wording
import ./access
import ./account
import ./account { Byline }
import ./state { State }

pub data Waiting {
  key id: ClaimId,
  sentence: Text,
  verdict: Verdict,
  author: Byline,
  proposed_at: Moment,
}

// One manuscript's open claims, with the oldest first.
pub data Pile { key manuscript_id: Int, title: Text, claims: List<Waiting> }

export query count(_user: User, db: State) -> Int { db.claims.all_by(it => it.open).count() }

export query piles(_user: User, db: State) -> List<Pile> {
  var allowance = Allowance {}
  db.manuscripts.all()
    .keys()
    .filter(id => db.claims.count_by(it => it.open, id) > 0)
    .map(id => Pile {
      manuscript_id: id,
      title: access.manuscript(db, id).details.title,
      claims: waiting(db, id, edit allowance),
    })
}

fn waiting(db: State, manuscript_id: Int, edit allowance: Allowance) -> List<Waiting> {
  accepted = db.accepted(manuscript_id)
  db.claims.all_with_key(it => it.open, manuscript_id).keys().map(id => {
    saved = access.any_claim(db, id)
    link = saved.link(id)
    (earlier, later) = (access.leaf(db, link.earlier), access.leaf(db, link.later))
    Waiting {
      id,
      sentence: wording.sentence(later.details.name, link.distance, earlier.details.name),
      verdict: Verdict.within(accepted, link, edit allowance),
      author: account.byline(db, saved.author_id),
      proposed_at: saved.proposed_at,
    }
  })
}
