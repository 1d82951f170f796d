// Says how a claim stands against the accepted ones, and draws why.
import icons { Icon }
import ../../share/accepted { Accepted }
import ../../share/chains
import ../../share/link { Link }
import ../../share/placing { Clash }
import ../../share/rivals { Rivals }
import ../../share/runs { Run }
import ../../share/trial { Trial }
import ../../share/verdict { Verdict }
import ../../share/wording
import ./chart
import ./chart_view { ChartView }
import ./claim_parts { ClaimList }
import ./desk { Desk }

pub view FindingView(desk: Desk, link: Link) {
  live trial = Trial.of(desk.accepted, link)
  live named = @trial.finding.named_claims()
  live headline = Verdict.of(@trial.finding).text

  <div class="card stack finding">
    match @trial.finding {
      :fits => {
        <Headline icon={icons.circle_check} class="success">{@headline}</Headline>
        <Consequences desk={desk} link={link} after={desk.accepted.plus(link, @trial.book)}/>
      }
      :follows(_) => {
        <Headline icon={icons.equal} class="primary">{@headline}</Headline>
        <p>"It would move no leaf, but would be more evidence for this order."</p>
        if link.is_distance() {
          <Excerpt desk={desk} link={link} run={Run.around(desk.accepted.placing, link.earlier)}/>
        }
      }
      :contradicts(_, cause) => {
        <Headline icon={icons.triangle_alert} class="danger">{@headline}</Headline>
        match cause {
          :clashes(clashes) => <Contradictions desk={desk} link={link} clashes={clashes}/>
          :impasse(why) => <p class="clash-text">{desk.impasse_sentence(link, why)}</p>
        }
      }
      :too_tangled => {
        <Headline icon={icons.circle_help} class="warning">{@headline}</Headline>
        <p>
          "There are too many ways to fit these leaves into the gaps. It can be proposed, but can't be accepted unless other claims settle more of them."
        </p>
      }
    }
    if not @named.is_empty() { <ClaimList class="named" desk={desk} ids={@named}/> }
  </div>
}

// For a claim that has been accepted, this says how much rests on it.
pub view SupportView(desk: Desk, link: Link) {
  if link.is_distance() {
    <DistanceSupport desk={desk} link={link}/>
  } else {
    <OrderSupport desk={desk} link={link}/>
  }
}

view OrderSupport(desk: Desk, link: Link) {
  live finding = Trial.of(desk.accepted.without([link.id]), link).finding
  live others = wording.claim_numbers(@finding.named_claims())

  <div class="card stack finding">
    <Headline icon={icons.move_right} class="success">"Part of the order"</Headline>
    <p>
      match @finding {
        :follows(_) => "This also follows from {@others}, so the order would hold without it."
        :too_tangled => "Whether this also follows from other claims is too tangled to test."
        else => "Nothing else puts these two leaves in this order."
      }
    </p>
  </div>
}

view DistanceSupport(desk: Desk, link: Link) {
  live others = chains.examine(desk.accepted.placing.without([link.id]), link).named_claims()

  <div class="card stack finding">
    <Headline icon={icons.link} class="success">"Part of a run"</Headline>
    <p>
      if @others.is_empty() {
        "Nothing else ties these leaves together, so the run would come apart without this claim."
      } else {
        "This also follows from {wording.claim_numbers(@others)}, so the run would hold without it."
      }
    </p>
    <Excerpt desk={desk} link={link} run={Run.around(desk.accepted.placing, link.earlier)}/>
  </div>
}

view Headline(icon: icons.Drawing, children: view(), ...h3) {
  <h3 role="status" ...><Icon name={icon}/><span>children()</span></h3>
}

// What a claim that fits would change. `after` has the accepted claims along with it.
view Consequences(desk: Desk, link: Link, after: Accepted) {
  live rivals = Rivals.of(desk.accepted, after, desk.open_links())

  if link.is_distance() {
    run = Run.around(after.placing, link.earlier)
    <p>"It would make one run, {desk.run_name(run)}, of {run.size_in_words()}."</p>
    <Excerpt desk={desk} link={link} run={run}/>
  } else {
    <p>"It would put these two leaves in order, but would join no runs."</p>
  }
  if not @rivals.ids.is_empty() {
    <p>"Accepting it would rule out {@rivals.ids.size.with_noun("open claim", "open claims")}:"</p>
    <ClaimList class="rivals" desk={desk} ids={@rivals.ids}/>
  }
  if not @rivals.are_all_tested {
    <p class="muted">"Some open claims were too tangled to compare with this one."</p>
  }
}

view Excerpt(desk: Desk, link: Link, run: Run) {
  live ends = [link.earlier, link.later]
  live links = desk.accepted.placing.links.filter(it => it.id != link.id) + [link]

  <ChartView
    desk={desk}
    chart={chart.excerpt(run, @links, @ends)}
    marked={@ends}
    own={link.id}
    aria-label="The run"
  />
}

// One claim can cause many clashes, so they're drawn one at a time.
view Contradictions(desk: Desk, link: Link, clashes: [Clash]) {
  var wanted = 0
  live at = min(@wanted, clashes.size - 1)
  live shown = chains.explain(desk.accepted.placing, link, clashes[@at])
  live walk = @shown.walk

  <div class="row">
    <p class="clash-text">{desk.clash_sentence(link, @shown)}</p>
    if clashes.size > 1 {
      <small class="end muted">"Clash {@at + 1} of {clashes.size}"</small>
      <button type="button" class="small" on.click={@wanted = (@at + 1) % clashes.size}>
        "Next clash"
      </button>
    }
  </div>
  <ChartView
    desk={desk}
    chart={chart.of_walk(@walk)}
    marked={[@walk.start, @walk.end.leaf]}
    own={link.id}
    is_partial={true}
    class="clash"
    aria-label="The contradiction"
  />
}
