// The dialogs that list a leaf and edit one.
import editing { Draft }
import text_search
import widgets/combobox
import widgets/toasts
import ../../share/link { LeafId }
import ../../share/names
import ../../src/leaves { LeafDetails }
import ./form_dialog { FormDialog }
import ./layout { Field, TextArea }

// This stays open after a save, since leaves are usually listed several at a time.
pub view NewLeaf(manuscript_id: Int, on.close) {
  var draft = Draft<LeafDetails>.blank()

  <FormDialog form_id="new-leaf" class="roomy" aria-label="List a leaf" on.close={on.close()}>
    <form
      id="new-leaf"
      edits={edit @draft}
      key={manuscript_id}
      on.submit={
        name = names.shown(@draft.name.text())
        _ = await Server.leaves.add(manuscript_id, form)
        toasts.show("Listed {name}.", kind: :success)
        form.reset()
        Window.focus("leaf-name")
      }
    >
      <h2>"List a leaf"</h2>
      <LeafFields details={edit @draft}/>
      <footer>
        <button type="button" on.click={on.close()}>"Close"</button>
        <button class="primary">"Add to the list"</button>
      </footer>
    </form>
  </FormDialog>
}

pub view LeafEditor(id: LeafId, details: LeafDetails, on.close) {
  var draft = Draft.of(details)

  <FormDialog form_id="edited-leaf" class="roomy" aria-label="Edit this leaf" on.close={on.close()}>
    <form
      id="edited-leaf"
      edits={edit @draft}
      key={id}
      on.submit={
        await Server.leaves.update(id, form)
        on.close()
      }
    >
      <h2>"Edit this leaf"</h2>
      <LeafFields details={edit @draft}/>
      <footer>
        <button type="button" on.click={on.close()}>"Cancel"</button>
        <button class="primary">"Save"</button>
      </footer>
    </form>
  </FormDialog>
}

view LeafFields(edit details: Draft<LeafDetails>) {
  <div class="pair">
    <Field
      id="leaf-name"
      label="Short name"
      value={edit @details.name}
      placeholder="Ghent 2"
      required
      autofocus
    />
    <Field label="Contents" value={edit @details.contents} placeholder="Psalm 22:1–6"/>
    <CollectionField collection={edit @details.collection}/>
    <Field label="Shelfmark" value={edit @details.shelfmark} placeholder="MS 114, f. 2" required/>
    <Field label="First words of the recto" value={edit @details.first_words}/>
    <Field label="Last words of the verso" value={edit @details.last_words}/>
  </div>
  <TextArea
    label="Notes"
    value={edit @details.notes}
    placeholder="Size, ruling, decoration, damage, provenance"
  />
}

// Suggests the collections that are known, since a leaf is only seen to be listed twice if its
// collection is spelled the same way.
view CollectionField(edit collection: Draft<leaves.Collection>) {
  live known = Server.leaves.collections()
  live typed = @collection.text()
  live matches = (@known else []).filter(name => text_search.contains(name, @typed))

  <div>
    <label>
      "Collection"
      <combobox.Combobox
        text={@typed}
        options={@matches[..min(@matches.size, 20)]}
        no_options=""
        form-part={edit @collection}
        on.input={editing.enter(edit @collection, value)}
        on.pick={editing.enter(edit @collection, value)}
      >
        view row(name) { {name} }
      </combobox.Combobox>
    </label>
  </div>
}
