// Asks before a step that could lose work.
import widgets/dialog
import widgets/toasts
import ./store

// A yes covers only the notebook as it was when the question was asked.
pub fn may_destroy(question: Str, answer: Str, detail: Str = "") -> Bool {
  asked_about = store.current()
  if not await dialog.confirm(question, detail: detail, accept: answer, is_destructive: true) {
    return false
  }

  store.catch_up()
  if store.current() == asked_about { return true }
  toasts.show("Another tab has just changed the notebook, so it was left as it is.", kind: :error)
  false
}
