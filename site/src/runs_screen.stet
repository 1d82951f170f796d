// Draws the runs of leaves that follow from the accepted claims.
import icons { Icon }
import page
import ../../share/precedence { Precedence }
import ../../share/runs
import ../../share/runs { Tally }
import ./arrangement { arrange }
import ./arrangement_view { ArrangementView }
import ./desk { Desk }
import ./layout { Shell }
import ./manuscript_header { ManuscriptHeader }
import ../../src/workbench

view RunsScreen(id: Int, edit show_claims: Bool = true) at "/manuscripts/{id}" in Shell {
  live bench = await Server.workbench.get(id)
  live desk = Desk(@bench)
  var seed = new_seed()
  live known = Precedence(@desk.accepted, @desk.listed().map(leaf => leaf.id))
  live groups = arrange(@known, @seed)

  <title>"{@bench.details.title} · Disiecta"</title>
  <ManuscriptHeader bench={@bench} section={:runs}/>
  if not @bench.details.description.is_blank() {
    <p class="prose muted">{@bench.details.description}</p>
  }
  if @known.pieces.is_empty() {
    <div class="empty">
      <p>"Begin by listing the leaves that survive."</p>
      <a class="button" href="/manuscripts/{id}/leaves">"Go to the leaves"</a>
    </div>
  } else {
    <Figures tally={runs.tally(@known.pieces)}/>
    <div class="row">
      if @known.pieces.size > 1 {
        <p class="muted caveat">
          if @desk.accepted.orders.is_empty() {
            "The order of these pieces is unknown, and one may even fill another's gaps. So they're shuffled at each visit."
          } else {
            "Pieces are only in order where that's marked. Elsewhere their order is open, and one may even fill another's gaps, so they're shuffled at each visit."
          }
        </p>
        <button class="ghost" on.click={@seed = new_seed()}>
          <Icon name={icons.shuffle}/>"Shuffle"
        </button>
      }
      <label class="end">
        <input type="checkbox" role="switch" checked={edit @show_claims}/>"Show claims"
      </label>
    </div>
    <ArrangementView desk={@desk} known={@known} groups={@groups} shows_claims={@show_claims}/>
  }
}

// A view may be drawn on the server, where a UUID is the only thing that can be random.
fn new_seed() -> Int {
  page.uuid()[..8].parse_digits(16) else panic("a UUID begins with hex digits")
}

view Figures(tally: Tally) {
  <dl class="stats">
    <div><dt>"Leaves listed"</dt><dd>"{tally.leaves}"</dd></div>
    <div><dt>"Runs"</dt><dd>"{tally.runs}"</dd></div>
    <div><dt>"Missing within runs"</dt><dd>"{tally.missing.with_commas()}"</dd></div>
    <div><dt>"Loose leaves"</dt><dd>"{tally.loose}"</dd></div>
  </dl>
}
