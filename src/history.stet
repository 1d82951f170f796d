// What has happened to claims. It's read from the claims themselves, which keep every ruling.
import server/backend { User }
import ../share/link { ClaimId }
import ../share/terms { Status }
import ./account
import ./account { Byline }
import ./records { Claim, Ruling }
import ./revisions
import ./state { State }
import ./workbench
import ./workbench { Workbench }

// `status` is what the claim became, so it's :open for its proposal.
pub data Event {
  claim_id: ClaimId,
  status: Status,
  by: Byline,
  at: Moment,
  reason: Text = "",
  in_favor_of: ClaimId? = none,
}

pub data History { bench: Workbench, events: List<Event> }

// Gives the newest first.
export query of_manuscript(user: User, db: State, id: Int) -> History {
  var events = List<Event>()
  for row in db.claims.all_with_key(it => it.manuscript, id) {
    events.append(of_claim(db, row.key(), row.value()))
  }

  // A claim is retired before the one that replaces it is accepted, though both have the same time.
  events.sort_by(event => (event.at, event.in_favor_of is none))
  History { bench: workbench.load(db, user, id), events: events.reversed() }
}

pub type RecordLine = event(Event) | change(revisions.Entry)

// Returns a claim's own events, and what has happened to its leaves since it was proposed, with the
// oldest first.
pub fn record_of(db: State, id: ClaimId, saved: Claim) -> List<RecordLine> {
  var lines = List<RecordLine>()
  for leaf in [saved.statement.earlier, saved.statement.later] {
    entries = revisions.of_leaf(db, leaf, since: db.revision_before(id, :open))
    lines.append(entries.map(entry => RecordLine.change(entry)))
  }

  lines.append(of_claim(db, id, saved).map(event => RecordLine.event(event)))

  // The sort is stable, so an event stays after the revision that came before it.
  lines.sorted_by(line => match line {
    :change(entry) => entry.revision
    :event(event) => db.revision_before(id, event.status)
  })
}

// Returns the oldest first.
fn of_claim(db: State, id: ClaimId, saved: Claim) -> List<Event> {
  proposal = Event {
    claim_id: id,
    status: :open,
    by: account.byline(db, saved.author_id),
    at: saved.proposed_at,
  }

  match saved.standing {
    :open => [proposal]
    :withdrawn(at) => [proposal, Event { ..proposal, status: :withdrawn, at }]
    :rejected(ruling) => [proposal, ruled(db, id, :rejected, ruling)]
    :accepted(ruling) => [proposal, ruled(db, id, :accepted, ruling)]
    :retired(first, last) => [
      proposal,
      ruled(db, id, :accepted, first),
      ruled(db, id, :retired, last),
    ]
  }
}

fn ruled(db: State, claim_id: ClaimId, status: Status, ruling: Ruling) -> Event {
  Ruling { editor_id, at, reason, in_favor_of } = ruling
  Event { claim_id, status, by: account.byline(db, editor_id), at, reason, in_favor_of }
}
