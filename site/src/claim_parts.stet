// Small pieces that appear wherever a claim does.
import locale
import ../../share/link { ClaimId }
import ../../share/terms { Status }
import ../../share/verdict { Verdict, VerdictKind }
import ../../src/history { Event }
import ./byline_view { BylineView }
import ./desk { Desk }

table status_tone(status: Status) -> Literal {
  :open     => "primary"
  :accepted => "success"
  :rejected => "danger"
  else      => ""
}

pub view StatusBadge(status: Status) {
  <span class="badge {status_tone(status)}">{status.label}</span>
}

table verdict_tone(kind: VerdictKind) -> Literal {
  :acceptable    => "success"
  :contradiction => "danger"
  :unsettled     => "warning"
}

pub view VerdictText(verdict: Verdict) {
  <span class="status {verdict_tone(verdict.kind)}">{verdict.text}</span>
}

pub view ClaimLink(id: ClaimId, sentence: Str) {
  <a class="claim-link quiet" href="/claims/{id}"><b>"#{id}"</b>" {sentence}"</a>
}

pub view ClaimList(desk: Desk, ids: [ClaimId], ...ul) {
  <ul class="list" ...>
    for id in ids {
      line = desk.line(id)
      <li>
        <div>
          <ClaimLink id={id} sentence={desk.sentence(line.link)}/>
          <small>"{line.kind.label} · "<BylineView by={line.author}/></small>
        </div>
        <StatusBadge status={line.status}/>
      </li>
    }
  </ul>
}

pub view EventText(event: Event) {
  <p>
    <b>
      if event.status is :open { "Proposed" } else { {event.status.label} }
    </b>
    " by "
    <BylineView by={event.by}/>
    if event.in_favor_of is some(id) {
      " in favor of "
      <a href="/claims/{id}">"#{id}"</a>
    }
  </p>
  <small class="muted">{locale.date_time(event.at)}</small>
  if not event.reason.is_blank() { <p class="prose reason">{event.reason}</p> }
}
