// The top of each of a manuscript's screens.
import icons { Icon }
import ../../src/workbench { Workbench }
import ./manuscript_forms { ManuscriptEditor }

pub type Section = runs | leaves | claims | history

pub view ManuscriptHeader(bench: Workbench, section: Section) {
  live open_count = bench.claims.count(line => line.status is :open)
  var is_editing = false

  <header>
    <hgroup>
      <h1>{bench.details.title}</h1>
      <p>{bench.details.origin}</p>
    </hgroup>
    if bench.may_change {
      <button class="ghost" aria-label="Edit this manuscript" on.click={@is_editing = true}>
        <Icon name={icons.pencil}/>"Edit"
      </button>
    }
    <a class="button primary" href="/manuscripts/{bench.id}/new-claim">
      <Icon name={icons.link}/>"Make a claim"
    </a>
  </header>
  <nav class="sections" aria-label="This manuscript">
    <a href="/manuscripts/{bench.id}" aria-current={if section is :runs { "page" }}>
      "Runs"
    </a>
    <a href="/manuscripts/{bench.id}/leaves" aria-current={if section is :leaves { "page" }}>
      "Leaves"
    </a>
    <a href="/manuscripts/{bench.id}/claims" aria-current={if section is :claims { "page" }}>
      "Claims"
      if @open_count > 0 { <span class="badge primary">"{@open_count} open"</span> }
    </a>
    <a href="/manuscripts/{bench.id}/history" aria-current={if section is :history { "page" }}>
      "History"
    </a>
  </nav>
  if @is_editing {
    <ManuscriptEditor bench={bench} on.close={@is_editing = false}/>
  }
}

// For a screen that's about one leaf or one claim.
pub view BackToManuscript(bench: Workbench) {
  <a class="back" href="/manuscripts/{bench.id}">
    <Icon name={icons.arrow_left}/>{bench.details.title}
  </a>
}
