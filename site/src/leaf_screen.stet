// All that's known of one leaf.
import calls
import icons { Icon }
import router
import widgets/dialog
import ../../share/link { LeafId }
import ../../src/leaves { LeafPage }
import ./layout { Shell }
import ./leaf_forms { LeafEditor }
import ./manuscript_header { BackToManuscript }

view LeafScreen(id: LeafId) at "/leaves/{id}" in Shell {
  live page = await Server.leaves.get(id)
  live leaf = @page.details

  <title>"{@leaf.name} · {@page.bench.details.title}"</title>
  <BackToManuscript bench={@page.bench}/>
  <header>
    <hgroup>
      <h1>{@leaf.name}</h1>
      <p>"{@leaf.collection}, {@leaf.shelfmark}"</p>
    </hgroup>
    if @page.may_change { <LeafButtons id={id} page={@page}/> }
  </header>
  if @page.is_removed {
    <p class="alert warning">
      "This leaf has been removed from the manuscript, and is kept for the record."
    </p>
  }
  <dl class="facts">
    <Fact label="Contents" text={@leaf.contents}/>
    <Fact label="Recto begins" text={@leaf.first_words} class="quoted"/>
    <Fact label="Verso ends" text={@leaf.last_words} class="quoted"/>
    <Fact label="Notes" text={@leaf.notes} class="prose"/>
    <Fact label="Listed by" text={@page.added_by}/>
  </dl>
}

view Fact(label: Str, text: Str, ...dd) {
  if not text.is_blank() {
    <dt>{label}</dt>
    <dd ...>{text}</dd>
  }
}

view LeafButtons(id: LeafId, page: LeafPage) {
  live decision = calls.deciding_on(page.details)
  var is_editing = false

  <button class="ghost" on.click={@is_editing = true}><Icon name={icons.pencil}/>"Edit"</button>
  <button
    class="ghost"
    on.click={
      is_sure = await dialog.confirm(
        "Remove {page.details.name} from this manuscript?",
        detail: "It can then be listed again, here or under another manuscript.",
        accept: "Remove the leaf",
        is_destructive: true,
      )
      if not is_sure { return }
      await Server.leaves.remove(id, @decision.seen)
      router.push("/manuscripts/{page.bench.id}/leaves")
    }
  >
    <Icon name={icons.trash_2}/>"Remove"
  </button>
  if @is_editing {
    <LeafEditor id={id} details={page.details} on.close={@is_editing = false}/>
  }
}
