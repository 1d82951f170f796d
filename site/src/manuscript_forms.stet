// The dialogs that add a manuscript and edit one.
import calls
import editing { Draft }
import router
import widgets/dialog
import ../../src/manuscripts { ManuscriptDetails }
import ../../src/workbench { Workbench }
import ./form_dialog { FormDialog }
import ./layout { Field, TextArea }

pub view NewManuscript(on.close) {
  var draft = Draft<ManuscriptDetails>.blank()

  <FormDialog form_id="new-manuscript" aria-label="Add a manuscript" on.close={on.close()}>
    <form
      id="new-manuscript"
      edits={edit @draft}
      key={0}
      on.submit={
        id = await Server.manuscripts.add(form)
        router.push("/manuscripts/{id}")
      }
    >
      <h2>"Add a manuscript"</h2>
      <ManuscriptFields details={edit @draft}/>
      <footer>
        <button type="button" on.click={on.close()}>"Cancel"</button>
        <button class="primary">"Add"</button>
      </footer>
    </form>
  </FormDialog>
}

pub view ManuscriptEditor(bench: Workbench, on.close) {
  var draft = Draft.of(bench.details)

  <FormDialog form_id="edited-manuscript" aria-label="Edit this manuscript" on.close={on.close()}>
    <form
      id="edited-manuscript"
      edits={edit @draft}
      key={bench.id}
      on.submit={
        await Server.manuscripts.update(bench.id, form)
        on.close()
      }
    >
      <h2>"Edit this manuscript"</h2>
      <ManuscriptFields details={edit @draft}/>
      <footer>
        if bench.claims.is_empty() and bench.leaves.all(leaf => leaf.is_removed) {
          <DeleteButton bench={bench}/>
        }
        <button type="button" on.click={on.close()}>"Cancel"</button>
        <button class="primary">"Save"</button>
      </footer>
    </form>
  </FormDialog>
}

view DeleteButton(bench: Workbench) {
  live decision = calls.deciding_on(bench.details)

  <button
    type="button"
    class="ghost danger"
    on.click={
      if await dialog.confirm(
        "Delete {bench.details.title}?",
        accept: "Delete it",
        is_destructive: true,
      ) {
        await Server.manuscripts.delete(bench.id, @decision.seen)
        router.push("/")
      }
    }
  >
    "Delete"
  </button>
}

view ManuscriptFields(edit details: Draft<ManuscriptDetails>) {
  <Field label="Title" value={edit @details.title} required autofocus/>
  <Field label="Place and date" value={edit @details.origin} placeholder="Paris, about 1250"/>
  <TextArea label="Description" value={edit @details.description}/>
}
