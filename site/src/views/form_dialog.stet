import form_state
import widgets/dialog

// A dialog round the form with this id. Escape or a stray click asks before it loses any typing.
pub view FormDialog(title: Str, form_id: Str, on.close, children: view()) {
  action close() {
    skip if running

    if form_state.is_dirty(form_id) {
      agreed = await dialog.confirm(
        "Discard what you've entered?",
        accept: "Discard",
        decline: "Keep editing",
      )
      if not agreed { return }
    }

    await on.close()
  }

  <dialog.Dialog class="form-dialog" aria-label={title} on.close={close()}>
    <h2>{title}</h2>
    children()
  </dialog.Dialog>
}
