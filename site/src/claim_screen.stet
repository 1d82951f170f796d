// One claim, with its evidence, how it stands against the accepted ones, and its record.
import widgets/dialog
import ../../share/link { ClaimId, Link }
import ../../src/claims { ClaimPage }
import ./claim_parts { EventText, StatusBadge }
import ./desk { Desk }
import ./discussion { Discussion }
import ./entry_view { EntryText }
import ./finding_view { FindingView, SupportView }
import ./layout { Shell }
import ./manuscript_header { BackToManuscript }
import ./opening { Opening }
import ./ruling_forms { RetireButton, RulingForm }
import ../../src/remarks

view ClaimScreen(id: ClaimId) at "/claims/{id}" in Shell {
  live page = await Server.claims.get(id)
  live thread = await Server.remarks.list(id)
  live desk = Desk(@page.bench)
  live line = @desk.line(id)

  <title>"Claim #{id} · {@page.bench.details.title}"</title>
  <BackToManuscript bench={@page.bench}/>
  <header>
    <hgroup>
      <h1>{@desk.sentence(@line.link)}</h1>
      <p>"Claim #{id} " <StatusBadge status={@line.status}/></p>
    </hgroup>
    if @page.may_withdraw { <WithdrawButton id={id}/> }
    if @page.may_rule and @line.status is :accepted { <RetireButton id={id}/> }
    if @line.status is not (:open | :accepted) {
      <AgainButton manuscript_id={@page.bench.id} link={@line.link}/>
    }
  </header>
  <div class="sides">
    <div class="stack">
      <Evidence page={@page} kind={@line.kind.label}/>
      <Opening desk={@desk} link={@line.link}/>
      match @line.status {
        :open => <FindingView desk={@desk} link={@line.link}/>
        :accepted => <SupportView desk={@desk} link={@line.link}/>
        else => <p class="muted">
          "This claim is kept for the record, and has no effect on the runs."
        </p>
      }
      if @page.may_rule and @line.status is :open { <RulingForm desk={@desk} link={@line.link}/> }
      <Discussion claim_id={id} remarks={@thread}/>
    </div>
    <aside>
      <h2>"Record"</h2>
      <ol class="record">
        for i, item in @page.record key i {
          <li>
            match item {
              :event(event) => <EventText event={event}/>
              :change(entry) => {
                <a href="/leaves/{entry.leaf}">{@desk.name(entry.leaf)}</a>
                <EntryText entry={entry}/>
              }
            }
          </li>
        }
      </ol>
    </aside>
  </div>
}

view Evidence(page: ClaimPage, kind: Str) {
  <div class="evidence">
    <h2>"Evidence " <small>{kind}</small></h2>
    <p class="prose">{page.evidence}</p>
    if not page.source.is_blank() { <p class="prose muted">"Source: {page.source}"</p> }
  </div>
}

view AgainButton(manuscript_id: Int, link: Link) {
  Link { earlier, later, .. } = link
  start: Href = "/manuscripts/{manuscript_id}/new-claim?earlier={earlier}&later={later}"
  to: Href = match link.distance {
    some(distance) => "{start}&distance={distance}"
    none => "{start}&how_far=somewhere"
  }

  <a class="button" href={to}>"Propose it again"</a>
}

view WithdrawButton(id: ClaimId) {
  <button
    class="ghost"
    on.click={
      detail = "It will stay on the record, but can no longer be accepted."
      if await dialog.confirm("Withdraw claim #{id}?", detail: detail, accept: "Withdraw it") {
        await Server.claims.withdraw(id)
      }
    }
  >
    "Withdraw"
  </button>
}
