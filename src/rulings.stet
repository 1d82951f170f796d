// An editor's decisions. Changes are saved one at a time, so what's tested here is still true when
// the decision is saved, whatever other editors are doing.
import calls
import server/backend { Staff, Tx }
import ../share/accepted { Accepted }
import ../share/book { Book }
import ../share/finding { rule_out }
import ../share/link { Binding, ClaimId, Link, fits_with, is_possible, obeys }
import ../share/retiring { in_the_way }
import ../share/trial { Trial }
import ../share/wording
import ./accepting
import ./accepting {
  are_all_needed, fits_without, is_accepted_beside, is_among_distances, is_retired_if, is_touched,
}
import ./access
import ./agreement
import ./records { Claim, Ruling }
import ./state { State }

pub type Reason = records.Prose

// `retiring` is the accepted claims that give way to this one. If it's refused, they all stay.
export mutation accept(
  _: Staff,
  edit db: State,
  edit tx: Tx,
  id: ClaimId,
  retiring: List<ClaimId>,
  reason: Reason,
) {
  // Among distances, an open claim that fits is accepted. So is one that doesn't, if just enough is
  // retired for it.
  claim if (old db).claims.row(id) is some(was)
      and was.standing is :open
      and is_among_distances(old db, was)
      and fits_without(old db, id, was, retiring)
      and are_all_needed(old db, id, was, retiring)
      and (retiring.is_empty() or not reason.is_blank()) {
    succeeds
  }

  // Any other that fits is only refused for being too tangled.
  claim if fails e
      and (old db).claims.row(id) is some(was)
      and was.standing is :open
      and fits_without(old db, id, was, [])
      and retiring.is_empty() {
    e is calls.CallError(refusal) and refusal.message == too_tangled(id)
  }

  // It's accepted, those that were listed are retired in its favor, and no other claim changes.
  claim if succeeds {
    own = Ruling { editor_id: tx.user_id, at: tx.now, reason }
    (old db).claims.row(id) is some(was)
      and db.claims.row(id) == Claim { ..was, standing: :accepted(own) }
      and every key: ClaimId {
        key == id
          or is_retired_if(retiring.has(key), (old db).claims.row(key), db.claims.row(key), Ruling {
            ..own,
            in_favor_of: id,
          })
      }
  }

  // Nothing is retired for a claim that fits, or from another manuscript. Among distances, nothing
  // is retired from a run that it doesn't touch.
  claim if succeeds and (old db).claims.row(id) is some(was) {
    every older in retiring {
      not fits_without(old db, id, was, [])
        and is_accepted_beside(old db, was, older)
        and if is_among_distances(old db, was) { is_touched(old db, id, was, older) }
    }
  }

  saved = access.open_claim(db, id)
  ruling = Ruling { editor_id: tx.user_id, at: tx.now, reason }
  proof accepting.needed_are_among(db, id, saved, retiring, [])
  obstacles = if retiring.is_empty() {
    List<ClaimId>()
  } else {
    obstacles_among(db, id, saved, retiring)
  }

  proof accepting.needed_are_among(db, id, saved, retiring, obstacles)

  for done, older in retiring {
    invariant every key: ClaimId {
      is_retired_if(
        retiring[..done].has(key),
        (old db).claims.row(key),
        db.claims.row(key),
        Ruling { ..ruling, in_favor_of: id },
      )
    }

    if access.any_claim(db, older).manuscript_id != saved.manuscript_id {
      fail calls.invalid("Claim #{older} is about another manuscript.")
    }

    retire_one(edit db, older, Ruling { ..ruling, in_favor_of: id })
  }

  prove if fits_without(old db, id, saved, retiring) { fits_without(db, id, saved, []) }
  accept_one(edit db, id, ruling)

  // This comes last, since an obstacle can be hidden behind one that wasn't chosen.
  if retiring.first_where(older => not obstacles.has(older)) is some(bystander) {
    fail calls.invalid(
      "Claim #{bystander} isn't in the way of #{id}, so it can't be retired in its favor."
    )
  }
}

fn obstacles_among(db: State, id: ClaimId, saved: Claim, retiring: [ClaimId]) -> List<ClaimId> {
  proved require db.claims.row(id) == saved and saved.standing is :open
  claim if fits_without(db, id, saved, []) { fails }
  claim if succeeds {
    every older in result { retiring.has(older) and is_accepted_beside(db, saved, older) }
  }

  claim if is_among_distances(db, saved) {
    fails == fits_without(db, id, saved, [])
      and if succeeds {
        (every older in result { is_touched(db, id, saved, older) })
          and if fits_without(db, id, saved, retiring) { fits_without(db, id, saved, result) }
      }
  }

  accepted = db.accepted(saved.manuscript_id)
  proof accepting.links_stand_for_rows(db, id, saved, accepted.links, [])
  finding = Trial.of(accepted, saved.link(id)).finding
  if finding is :too_tangled { fail calls.invalid(too_tangled(id)) }
  if finding.is_acceptable() {
    fail calls.invalid("Claim #{id} no longer contradicts anything, so nothing has to be retired.")
  }

  obstacles = in_the_way(accepted, saved.link(id), retiring)
  proof accepting.links_stand_for_rows(db, id, saved, accepted.links, retiring)
  proof accepting.links_stand_for_rows(db, id, saved, accepted.links, obstacles)
  obstacles
}

pub fn accept_one(edit db: State, id: ClaimId, ruling: Ruling) {
  claim if fails e
      and (old db).claims.row(id) is some(was)
      and was.standing is :open
      and fits_without(old db, id, was, []) {
    not is_among_distances(old db, was) and e.message == too_tangled(id)
  }

  claim if succeeds {
    (old db).claims.row(id) is some(was)
      and was.standing is :open
      and fits_without(old db, id, was, [])
      and db.claims.row(id) == Claim { ..was, standing: :accepted(ruling) }
      and agreement.shows_a_book(db, was.manuscript_id)
      and db.books.differs_only_at((old db).books, was.manuscript_id)
  }

  saved = access.open_claim(db, id)
  book = check_fits(db.accepted(saved.manuscript_id), saved.link(id))
  if book is some(found) { db.books.put(saved.manuscript_id, found) }
  spec proposal = saved
  db.save_event(id, Claim { ..saved, standing: :accepted(ruling) })
  prove every binding: Binding {
    if agreement.allows(old db, proposal.manuscript_id, binding)
        and obeys(binding, proposal.link(id)) {
      agreement.allows(db, proposal.manuscript_id, binding)
    }
  }

  prove agreement.has_a_book(db, proposal.manuscript_id)
  prove if book is none { agreement.has_only_distances(db, proposal.manuscript_id) }
  prove if book is some(found) {
    db.books.row(proposal.manuscript_id) is some(kept)
      and identical(kept, found)
      and agreement.allows(db, proposal.manuscript_id, found.binding())
  }
}

export mutation reject(_: Staff, edit db: State, edit tx: Tx, id: ClaimId, reason: Reason) {
  reject_one(edit db, id, Ruling { editor_id: tx.user_id, at: tx.now, reason })
}

pub fn reject_one(edit db: State, id: ClaimId, ruling: Ruling) {
  saved = access.open_claim(db, id)
  check_is_given(ruling.reason)
  db.save_event(id, Claim { ..saved, standing: :rejected(ruling) })
}

export mutation retire(_: Staff, edit db: State, edit tx: Tx, id: ClaimId, reason: Reason) {
  retire_one(edit db, id, Ruling { editor_id: tx.user_id, at: tx.now, reason })
}

fn retire_one(edit db: State, id: ClaimId, ruling: Ruling) {
  saved = access.any_claim(db, id)
  if saved.standing is :retired(_, _) {
    fail calls.invalid("Claim #{id} has already been retired.")
  }

  :accepted(acceptance) = saved.standing
    else fail calls.invalid("Claim #{id} can't be retired, since it hasn't been accepted.")
  check_is_given(ruling.reason)
  db.save_event(id, Claim { ..saved, standing: :retired(acceptance, ruling) })
}

fn check_is_given(reason: Str) {
  if reason.is_blank() {
    fail calls.invalid("Give a reason, for the record.", field: "reason")
  }
}

// Returns the book that has to be saved with the claim, unless there are only distances.
fn check_fits(accepted: Accepted, link: Link) -> Book? {
  claim if succeeds {
    fits_with(accepted.links, link) and match result {
      some(book) => is_possible(book.binding(), accepted.links) and obeys(book.binding(), link)
      none => accepted.needs_no_search(link)
    }
  }

  // Unless it's too tangled, the numbers in the refusal are those of accepted claims that really
  // rule it out.
  claim if fails e {
    (e.message == too_tangled(link.id) and not accepted.needs_no_search(link))
      or any ids: List<ClaimId> {
        e.message
            == "Claim #{link.id} can't be accepted, since it contradicts {wording.claim_numbers(ids)}."
          and rule_out(ids, accepted.links, link)
          and every id in ids {
            any it in accepted.links { it.id == id }
          }
      }
  }

  Trial { finding, book } = Trial.of(accepted, link)
  if finding is :too_tangled { fail calls.invalid(too_tangled(link.id)) }
  if finding.is_contradiction() {
    behind = wording.claim_numbers(finding.objections())
    fail calls.invalid("Claim #{link.id} can't be accepted, since it contradicts {behind}.")
  }

  book
}

fn too_tangled(id: ClaimId) -> Text {
  "Claim #{id} can't be accepted, since it's too tangled to test."
}
