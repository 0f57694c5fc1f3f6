// Asks before a step that could lose work.
import widgets/dialog
import widgets/toasts
import ./store

// A yes covers only the notebook as this tab showed it when the question was asked.
pub fn may_destroy(question: Str, answer: Str, detail: Str = "", decline: Str? = none) -> Bool {
  asked_about = store.shown_version()
  is_accepted = await dialog.confirm(
    question,
    detail: detail,
    accept: answer,
    decline: decline,
    is_destructive: true,
  )
  if not is_accepted { return false }

  if not store.has_changed_since(asked_about) { return true }
  toasts.show("Another tab has just changed the notebook, so it was left as it is.", kind: :error)
  false
}
