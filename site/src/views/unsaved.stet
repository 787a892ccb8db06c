// Asks before the typing in a form is lost.
import form_state
import router
import widgets/dialog

pub fn agrees_to_discard(form_id: Str) -> Bool {
  if not form_state.is_dirty(form_id) { return true }
  await dialog.confirm("Discard what you've entered?", accept: "Discard", decline: "Keep editing")
}

// Draw this with a form. The browser then asks at a link, Back or a reload.
pub view LeavingGuard(form_id: Str) {
  task ask {
    run while form_state.is_dirty(form_id)

    await router.ask_before_leaving("Leave without saving?")
  }
}
