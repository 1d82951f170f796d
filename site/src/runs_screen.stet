// Draws the runs of leaves that follow from the accepted claims.
import icons { Icon }
import page
import random
import ../../share/runs
import ../../share/runs { Run, Tally }
import ./chart
import ./chart_view { ChartView, LeafTile }
import ./desk { Desk }
import ./layout { Shell }
import ./manuscript_header { ManuscriptHeader }
import ../../src/workbench

view RunsScreen(id: Int, edit show_claims: Bool = true) at "/manuscripts/{id}" in Shell {
  live bench = await Server.workbench.get(id)
  live desk = Desk(@bench)
  var seed = new_seed()
  live pieces = shuffled(@desk.runs(), @seed)
  live joined = @pieces.filter(run => not run.is_loose())
  live loose = @pieces.filter(run => run.is_loose())

  <title>"{@bench.details.title} · Disiecta"</title>
  <ManuscriptHeader bench={@bench} section={:runs}/>
  if not @bench.details.description.is_blank() {
    <p class="prose muted">{@bench.details.description}</p>
  }
  if @pieces.is_empty() {
    <div class="empty">
      <p>"Begin by listing the leaves that survive."</p>
      <a class="button" href="/manuscripts/{id}/leaves">"Go to the leaves"</a>
    </div>
  } else {
    <Figures tally={runs.tally(@pieces)}/>
    <div class="row">
      if @pieces.size > 1 {
        <p class="muted caveat">
          "The order of these pieces is unknown, and one may even fill another's gaps. So they're shuffled at each visit."
        </p>
        <button class="ghost" on.click={@seed = new_seed()}>
          <Icon name={icons.shuffle}/>"Shuffle"
        </button>
      }
      <label class="end">
        <input type="checkbox" role="switch" checked={edit @show_claims}/>"Show claims"
      </label>
    </div>
    <div class="trays">
      for run in @joined key run.first() {
        <RunTray desk={@desk} run={run} shows_claims={@show_claims}/>
      }
      if not @loose.is_empty() { <LooseLeaves desk={@desk} loose={@loose}/> }
    </div>
  }
}

// A view may be drawn on the server, where a UUID is the only thing that can be random.
fn new_seed() -> Int {
  page.uuid()[..8].parse_digits(16) else panic("a UUID begins with hex digits")
}

// Each run draws its own lot, so that a change to one doesn't move the others.
fn shuffled(pieces: [Run], seed: Int) -> List<Run> {
  pieces.sorted_by(run => {
    var lots = random.stream(seed, run.first())
    lots.below(1 << 30)
  })
}

view Figures(tally: Tally) {
  <dl class="stats">
    <div><dt>"Leaves listed"</dt><dd>"{tally.leaves}"</dd></div>
    <div><dt>"Runs"</dt><dd>"{tally.runs}"</dd></div>
    <div><dt>"Missing within runs"</dt><dd>"{tally.missing.with_commas()}"</dd></div>
    <div><dt>"Loose leaves"</dt><dd>"{tally.loose}"</dd></div>
  </dl>
}

view RunTray(desk: Desk, run: Run, shows_claims: Bool) {
  <article class="card run">
    <div class="caption"><h2>{desk.run_name(run)}</h2><small>{run.size_in_words()}</small></div>
    <ChartView
      desk={desk}
      chart={chart.of_run(run, desk.accepted.placing.links)}
      aria-label={desk.run_name(run)}
      class.wrapped={not shows_claims}
    />
  </article>
}

view LooseLeaves(desk: Desk, loose: [Run]) {
  <article class="loose">
    <div class="caption">
      <h2>"Loose leaves"</h2><small>"No accepted claim places these."</small>
    </div>
    <ul>
      for run in loose key run.first() { <li><LeafTile desk={desk} id={run.first()}/></li> }
    </ul>
  </article>
}
