// An editor's decisions. Changes are saved one at a time, so what's tested here is still true when
// the decision is saved, whatever other editors are doing.
import calls
import server/backend { Staff, Tx }
import ../share/finding
import ../share/link { ClaimId, Link }
import ../share/placing { Placing }
import ../share/retiring { in_the_way }
import ../share/wording
import ./access
import ./agreement
import ./records { Claim, Ruling }
import ./state { State }

pub type Reason = records.Prose

// `retiring` is the accepted claims that give way to this one. If it's refused, they all stay.
export mutation accept(
  _: Staff,
  edit db: State,
  edit tx: Tx,
  id: ClaimId,
  retiring: List<ClaimId>,
  reason: Reason,
) {
  saved = access.open_claim(db, id)
  ruling = Ruling { editor_id: tx.user_id, at: tx.now, reason }
  obstacles = if retiring.is_empty() {
    List<ClaimId>()
  } else {
    obstacles_among(db, id, saved, retiring)
  }

  for older in retiring {
    invariant every key: ClaimId {
      is_same_or_retired((old db).claims.row(key), db.claims.row(key), tx.user_id)
    }

    if access.any_claim(db, older).manuscript_id != saved.manuscript_id {
      fail calls.invalid("Claim #{older} is about another manuscript.")
    }

    retire_one(edit db, older, Ruling { ..ruling, in_favor_of: id })
  }

  accept_one(edit db, id, ruling)

  // This comes last, since an obstacle can be hidden behind one that wasn't chosen.
  if retiring.first_where(older => not obstacles.has(older)) is some(bystander) {
    fail calls.invalid(
      "Claim #{bystander} isn't in the way of #{id}, so it can't be retired in its favor."
    )
  }
}

fn obstacles_among(db: State, id: ClaimId, saved: Claim, retiring: [ClaimId]) -> List<ClaimId> {
  placing = db.placing(saved.manuscript_id)
  if placing.fits(saved.link(id)) {
    fail calls.invalid("Claim #{id} no longer contradicts anything, so nothing has to be retired.")
  }

  in_the_way(placing, saved.link(id), retiring)
}

pub fn accept_one(edit db: State, id: ClaimId, ruling: Ruling) {
  claim if succeeds {
    (old db).claims.row(id) is some(was)
      and was.standing is :open
      and db.claims.row(id) == Claim { ..was, standing: :accepted(ruling) }
      and agreement.has_a_book(db, was.manuscript_id)
  }

  saved = access.open_claim(db, id)
  check_fits(db.placing(saved.manuscript_id), saved.link(id))
  db.claims.put(id, Claim { ..saved, standing: :accepted(ruling) })
}

spec fn is_same_or_retired(before: Claim?, after: Claim?, editor_id: Str) -> Bool {
  after == before
    or (before is some(was)
      and after is some(now)
      and was.standing is :accepted(acceptance)
      and now.standing is :retired(kept, ruling)
      and kept == acceptance
      and ruling.editor_id == editor_id
      and now == Claim { ..was, standing: now.standing })
}

export mutation reject(_: Staff, edit db: State, edit tx: Tx, id: ClaimId, reason: Reason) {
  reject_one(edit db, id, Ruling { editor_id: tx.user_id, at: tx.now, reason })
}

pub fn reject_one(edit db: State, id: ClaimId, ruling: Ruling) {
  saved = access.open_claim(db, id)
  check_is_given(ruling.reason)
  db.claims.put(id, Claim { ..saved, standing: :rejected(ruling) })
}

export mutation retire(_: Staff, edit db: State, edit tx: Tx, id: ClaimId, reason: Reason) {
  retire_one(edit db, id, Ruling { editor_id: tx.user_id, at: tx.now, reason })
}

fn retire_one(edit db: State, id: ClaimId, ruling: Ruling) {
  saved = access.any_claim(db, id)
  if saved.standing is :retired(_, _) {
    fail calls.invalid("Claim #{id} has already been retired.")
  }

  :accepted(acceptance) = saved.standing
    else fail calls.invalid("Claim #{id} can't be retired, since it hasn't been accepted.")
  check_is_given(ruling.reason)
  db.claims.put(id, Claim { ..saved, standing: :retired(acceptance, ruling) })
}

fn check_is_given(reason: Str) {
  if reason.is_blank() {
    fail calls.invalid("Give a reason, for the record.", field: "reason")
  }
}

fn check_fits(placing: Placing, link: Link) {
  if not placing.fits(link) {
    behind = wording.claim_numbers(finding.objections(placing, link))
    fail calls.invalid("Claim #{link.id} can't be accepted, since it contradicts {behind}.")
  }
}
