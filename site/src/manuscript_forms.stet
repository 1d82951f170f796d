// The dialogs that add a manuscript and edit one.
import editing { Draft }
import router
import widgets/dialog
import ../../src/manuscripts { ManuscriptDetails }
import ./layout { Field, TextArea }

pub view NewManuscript(on.close) {
  var draft = Draft<ManuscriptDetails>.blank()

  <dialog.Dialog aria-label="Add a manuscript" on.close={on.close()}>
    <form
      edits={edit @draft}
      key={0}
      on.submit={
        id = await Server.manuscripts.add(form)
        router.push("/manuscripts/{id}")
      }
    >
      <h2>"Add a manuscript"</h2>
      <ManuscriptFields details={edit @draft}/>
      <footer>
        <button type="button" on.click={on.close()}>"Cancel"</button>
        <button class="primary">"Add"</button>
      </footer>
    </form>
  </dialog.Dialog>
}

view ManuscriptFields(edit details: Draft<ManuscriptDetails>) {
  <Field label="Title" value={edit @details.title} required autofocus/>
  <Field label="Place and date" value={edit @details.origin} placeholder="Paris, about 1250"/>
  <TextArea label="Description" value={edit @details.description}/>
}
