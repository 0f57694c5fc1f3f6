// Asks before a step that could lose work.
import widgets/dialog
import widgets/toasts
import ./store

// A yes covers only the notebook as it was when the question was asked.
pub fn may_destroy(question: Str, answer: Str, detail: Str = "", decline: Str? = none) -> Bool {
  asked_about = store.current()
  is_accepted = await dialog.confirm(
    question,
    detail: detail,
    accept: answer,
    decline: decline,
    is_destructive: true,
  )
  if not is_accepted { return false }

  store.catch_up()
  if store.current() == asked_about { return true }
  toasts.show("Another tab has just changed the notebook, so it was left as it is.", kind: :error)
  false
}
