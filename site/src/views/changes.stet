// How a screen changes the board, and tells the fitter if the change is refused.
import calls
import widgets/toasts
import ../rules/board { Board }
import ../rules/refusals { Refusal }
import ../state
import ./words

// For a change that has no form. Its refusal is shown as a toast.
pub fn attempt(make_change: fn(edit Board) fails Refusal) {
  state.change(make_change) catch reason { show_refusal(reason) }
}

pub fn show_refusal(reason: Refusal) { toasts.show(words.refusal(reason), kind: :error) }

// For a change that a form makes. Its refusal ends the handler, and is shown as the form's error.
// `remedy` is a sentence that says what to do about it.
pub fn attempt_in_form(make_change: fn(edit Board) fails Refusal, remedy: Str = "") {
  state.change(make_change) catch reason {
    // A board that was out of date only needs another try.
    if remedy.is_empty() or reason == :out_of_date { fail form_error(reason) }
    fail calls.invalid("{words.refusal(reason)} {remedy}")
  }
}

pub fn form_error(reason: Refusal) -> calls.CallError { calls.invalid(words.refusal(reason)) }
