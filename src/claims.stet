// Making a claim about the order of two leaves, and taking it back.
import calls
import server/backend { Tx, User }
import ../share/link { ClaimId, LeafId }
import ../share/names
import ./access
import ./history
import ./history { RecordLine }
import ./records { Claim }
import ./references
import ./state { State }
import ./workbench
import ./workbench { Workbench }

pub type Statement = records.Statement
pub type Evidence = records.Evidence
pub type Source = records.Line

// The rest of the claim is among those in `bench`.
pub data ClaimPage {
  bench: Workbench,
  evidence: Text,
  source: Text,
  record: List<RecordLine>,
  may_withdraw: Bool,
  may_rule: Bool,
}

export query get(user: User, db: State, id: ClaimId) -> ClaimPage {
  saved = access.any_claim(db, id)
  ClaimPage {
    bench: workbench.load(db, user, saved.manuscript_id),
    evidence: saved.statement.evidence,
    source: saved.statement.source,
    record: history.record_of(db, id, saved),
    may_withdraw: access.is_author(user, saved) and saved.standing is :open,
    may_rule: access.is_editor(user),
  }
}

// One that contradicts the accepted claims is saved too, since that's how those are challenged.
export mutation propose(
  user: User,
  edit db: State,
  edit tx: Tx,
  manuscript_id: Int,
  statement: Statement,
) -> ClaimId {
  // Any claim about two of its manuscript's listed leaves is taken, whatever it contradicts.
  claim succeeds
    == (statement.earlier != statement.later
      and references.is_listed(old db, manuscript_id, statement.earlier)
      and references.is_listed(old db, manuscript_id, statement.later))
  claim if succeeds {
    db.claims.row(result)
      == Claim { manuscript_id, statement, author_id: user.id, proposed_at: tx.now }
  }

  insert(edit db, manuscript_id, statement, user.id, tx.now)
}

pub fn insert(
  edit db: State,
  manuscript_id: Int,
  statement: Statement,
  author_id: Str,
  proposed_at: Moment,
) -> ClaimId {
  check_is_listed(db, manuscript_id, statement.earlier, field: "earlier")
  check_is_listed(db, manuscript_id, statement.later, field: "later")
  if statement.earlier == statement.later {
    fail calls.invalid("Choose two different leaves.", field: "later")
  }

  id = db.claims.size() + 1  // No claim is ever deleted.
  if db.claims.has(id) { panic("claims are numbered in a row") }
  db.save_event(id, Claim { manuscript_id, statement, author_id, proposed_at })
  id
}

fn check_is_listed(db: State, manuscript_id: Int, id: LeafId, field: Str = "") {
  leaf = db.leaves.get(id) else fail calls.invalid("There's no such leaf.", field: field)
  if leaf.manuscript_id != manuscript_id or leaf.is_removed {
    fail calls.invalid(
      "{names.shown(leaf.details.name)} isn't listed under this manuscript.",
      field: field,
    )
  }
}

export mutation withdraw(user: User, edit db: State, edit tx: Tx, id: ClaimId) {
  saved = access.claim_to_withdraw(db, user, id)
  db.save_event(id, Claim { ..saved, standing: :withdrawn(tx.now) })
}
