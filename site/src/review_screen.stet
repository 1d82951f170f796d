// The editors' queue, which everyone can watch.
import widgets/relative_time { RelativeTime }
import ../../src/review { Pile }
import ./byline_view { BylineView }
import ./claim_parts { ClaimLink, VerdictText }
import ./layout { Shell }

view ReviewScreen() at "/review" in Shell {
  live piles = await Server.review.piles()

  <title>"Open claims · Disiecta"</title>
  <header>
    <hgroup>
      <h1>"Open claims"</h1>
      <p>"These are waiting for an editor. Each is tested against what's accepted today."</p>
    </hgroup>
  </header>
  if @piles.is_empty() { <p class="empty">"No claims are waiting."</p> }
  for pile in @piles { <PileView pile={pile}/> }
}

view PileView(pile: Pile) {
  <section>
    <h2><a class="quiet" href="/manuscripts/{pile.manuscript_id}">{pile.title}</a></h2>
    <ul class="list">
      for waiting in pile.claims {
        <li>
          <div>
            <ClaimLink id={waiting.id} sentence={waiting.sentence}/>
            <small>
              <BylineView by={waiting.author}/>
              " · "
              <RelativeTime at={waiting.proposed_at} is_past={true}/>
            </small>
          </div>
          <VerdictText verdict={waiting.verdict}/>
        </li>
      }
    </ul>
  </section>
}
