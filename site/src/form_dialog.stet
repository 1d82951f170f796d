// The dialog that goes around a form.
import form_state
import widgets/dialog

// Escape and a click outside are easy to do by mistake, so they ask first if the form that has this
// id holds any typing.
pub view FormDialog(form_id: Str, children: view(), on.close, ...dialog.Dialog) {
  <dialog.Dialog
    on.close={
      if form_state.is_dirty(form_id) {
        is_sure = await dialog.confirm(
          "Discard what you've typed?",
          accept: "Discard it",
          decline: "Keep writing",
          is_destructive: true,
        )
        if not is_sure { return }
      }

      await on.close()
    }
    ...
  >
    children()
  </dialog.Dialog>
}
