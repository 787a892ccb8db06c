import widgets/dialog
import ./unsaved { LeavingGuard, agrees_to_discard }

// A dialog round the form with this id. Escape, a stray click or leaving the screen asks before it
// loses any typing.
pub view FormDialog(title: Str, form_id: Str, on.close, children: view()) {
  action close() {
    skip if running

    if await agrees_to_discard(form_id) { await on.close() }
  }

  <dialog.Dialog class="form-dialog" aria-label={title} on.close={close()}>
    <h2>{title}</h2>
    children()
    <LeavingGuard form_id={form_id}/>
  </dialog.Dialog>
}
