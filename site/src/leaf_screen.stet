// All that's known of one leaf.
import calls
import icons { Icon }
import router
import widgets/dialog
import ../../share/link { LeafId }
import ../../share/names
import ../../share/runs { Run }
import ../../src/leaves { LeafPage }
import ./byline_view { BylineView }
import ./chart
import ./chart_view { ChartView }
import ./claim_parts { ClaimList }
import ./desk { Desk }
import ./entry_view { EntryText }
import ./layout { Shell }
import ./leaf_forms { LeafEditor }
import ./manuscript_header { BackToManuscript }
import ./photo_views { Photographs }

view LeafScreen(id: LeafId) at "/leaves/{id}" in Shell {
  live page = await Server.leaves.get(id)
  live leaf = @page.details
  live desk = Desk(@page.bench)

  <title>"{@desk.name(id)} · {@page.bench.details.title}"</title>
  <BackToManuscript bench={@page.bench}/>
  <header>
    <hgroup>
      <h1>{@desk.name(id)}</h1>
      <p>"{@leaf.collection}, {@leaf.shelfmark}"</p>
    </hgroup>
    if @page.may_change { <LeafButtons id={id} page={@page}/> }
  </header>
  if @page.is_removed {
    <p class="alert warning">
      "This leaf has been removed from the manuscript, and is kept for the record."
    </p>
  }
  <div class="columns">
    <dl class="facts">
      <Fact label="Contents" text={@leaf.contents}/>
      <Fact label="Recto begins" text={@leaf.first_words} class="quoted"/>
      <Fact label="Verso ends" text={@leaf.last_words} class="quoted"/>
      <Fact label="Notes" text={@leaf.notes} class="prose"/>
      <dt>"Listed by"</dt>
      <dd><BylineView by={@page.added_by}/></dd>
    </dl>
    <Photographs leaf={@desk.leaf(id)} may_change={@page.may_change}/>
  </div>
  if not @page.is_removed { <Placement desk={@desk} id={id}/> }
  <ClaimsAbout desk={@desk} id={id}/>
  if not @page.record.is_empty() {
    <h2>"Changes since its first claim"</h2>
    <ol class="record">
      for i, entry in @page.record key i { <li><EntryText entry={entry}/></li> }
    </ol>
  }
}

view Placement(desk: Desk, id: LeafId) {
  live run = Run.around(desk.accepted.placing, id)

  <div class="card stack placement">
    if @run.is_loose() {
      <h2>"A loose leaf"</h2>
      <p class="muted">
        if desk.orders_about(@run).is_empty() {
          "No accepted claim places it yet."
        } else {
          "Accepted claims put it before or after other leaves, but at no known distance."
        }
      </p>
    } else {
      <h2>"In the run {desk.run_name(@run)}"</h2>
      <ChartView
        desk={desk}
        chart={chart.excerpt(@run, desk.accepted.placing.links, [id])}
        marked={[id]}
        aria-label="The run"
      />
    }
    <div class="row">
      <a class="button" href="/manuscripts/{desk.bench.id}/new-claim?later={id}">
        "Claim what came before"
      </a>
      <a class="button" href="/manuscripts/{desk.bench.id}/new-claim?earlier={id}">
        "Claim what came after"
      </a>
    </div>
  </div>
}

view ClaimsAbout(desk: Desk, id: LeafId) {
  live about = desk.bench.claims.filter(line => line.link.earlier == id or line.link.later == id)

  if not @about.is_empty() {
    <h2>"Claims about this leaf"</h2>
    <ClaimList desk={desk} ids={@about.map(line => line.link.id)}/>
  }
}

view Fact(label: Str, text: Str, ...dd) {
  if not text.is_blank() {
    <dt>{label}</dt>
    <dd ...>{text}</dd>
  }
}

view LeafButtons(id: LeafId, page: LeafPage) {
  live decision = calls.deciding_on(page.details)
  var is_editing = false

  <button class="ghost" on.click={@is_editing = true}><Icon name={icons.pencil}/>"Edit"</button>
  <button
    class="ghost"
    on.click={
      is_sure = await dialog.confirm(
        "Remove {names.shown(page.details.name)} from this manuscript?",
        detail: "Its photographs will be deleted. It can then be listed again, here or under another manuscript.",
        accept: "Remove the leaf",
        is_destructive: true,
      )
      if not is_sure { return }
      await Server.leaves.remove(id, @decision.seen)
      router.push("/manuscripts/{page.bench.id}/leaves")
    }
  >
    <Icon name={icons.trash_2}/>"Remove"
  </button>
  if @is_editing {
    <LeafEditor id={id} details={page.details} on.close={@is_editing = false}/>
  }
}
