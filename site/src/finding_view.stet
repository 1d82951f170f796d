// Says how a claim stands against the accepted ones, and draws why.
import icons { Icon }
import ../../share/finding
import ../../share/link { ClaimId, Link }
import ../../share/placing { Clash }
import ../../share/runs { Run }
import ../../share/wording
import ./chart
import ./chart_view { ChartView }
import ./claim_parts { ClaimList }
import ./desk { Desk }

pub view FindingView(desk: Desk, link: Link) {
  live found = finding.examine(desk.placing, link)
  live named = @found.named_claims(link.id)
  live headline = @found.verdict(link.id).text

  <div class="card stack finding">
    match @found {
      :joins => {
        <Headline icon={icons.circle_check} class="success">{@headline}</Headline>
        <JoinedRun desk={desk} link={link}/>
      }
      :follows(_) => {
        <Headline icon={icons.equal} class="primary">{@headline}</Headline>
        <p>"It would move no leaf, but would be more evidence for this order."</p>
        <Excerpt desk={desk} link={link} run={Run.around(desk.placing, link.earlier)}/>
      }
      :contradicts(conflict) => {
        <Headline icon={icons.triangle_alert} class="danger">{@headline}</Headline>
        <Contradictions desk={desk} link={link} clashes={conflict.clashes}/>
      }
    }
    if not @named.is_empty() { <ClaimList class="named" desk={desk} ids={@named}/> }
    if @found is :joins { <Rivals desk={desk} ids={desk.rivals(link)}/> }
  </div>
}

// For a claim that has been accepted, this says how much rests on it.
pub view SupportView(desk: Desk, link: Link) {
  live others = finding.examine(desk.without([link.id]).placing, link).named_claims(link.id)

  <div class="card stack finding">
    <Headline icon={icons.link} class="success">"Part of a run"</Headline>
    <p>
      if @others.is_empty() {
        "Nothing else ties these leaves together, so the run would come apart without this claim."
      } else {
        "This also follows from {wording.claim_numbers(@others)}, so the run would hold without it."
      }
    </p>
    <Excerpt desk={desk} link={link} run={Run.around(desk.placing, link.earlier)}/>
  </div>
}

view Headline(icon: icons.Drawing, children: view(), ...h3) {
  <h3 role="status" ...><Icon name={icon}/><span>children()</span></h3>
}

view JoinedRun(desk: Desk, link: Link) {
  live run = Run.around(desk.placing_with(link), link.earlier)

  <p>"It would make one run, {desk.run_name(@run)}, of {@run.size_in_words()}."</p>
  <Excerpt desk={desk} link={link} run={@run}/>
}

view Excerpt(desk: Desk, link: Link, run: Run) {
  live ends = [link.earlier, link.later]
  live links = desk.placing.links.filter(it => it.id != link.id) + [link]

  <ChartView
    desk={desk}
    chart={chart.excerpt(run, @links, @ends)}
    marked={@ends}
    own={link.id}
    aria-label="The run"
  />
}

// One claim can cause many clashes, so they're drawn one at a time.
view Contradictions(desk: Desk, link: Link, clashes: [Clash]) {
  var wanted = 0
  live at = min(@wanted, clashes.size - 1)
  live shown = finding.explain(desk.placing, link, clashes[@at])
  live walk = @shown.walk

  <div class="row">
    <p class="clash-text">{desk.clash_sentence(link, @shown)}</p>
    if clashes.size > 1 {
      <small class="end muted">"Clash {@at + 1} of {clashes.size}"</small>
      <button type="button" class="small" on.click={@wanted = (@at + 1) % clashes.size}>
        "Next clash"
      </button>
    }
  </div>
  <ChartView
    desk={desk}
    chart={chart.of_walk(@walk)}
    marked={[@walk.start, @walk.end.leaf]}
    own={link.id}
    is_partial={true}
    class="clash"
    aria-label="The contradiction"
  />
}

view Rivals(desk: Desk, ids: [ClaimId]) {
  if not ids.is_empty() {
    <p>"Accepting it would rule out {ids.size.with_noun("open claim", "open claims")}:"</p>
    <ClaimList class="rivals" desk={desk} ids={ids}/>
  }
}
