// A dialog whose edits aren't dropped by Escape or a reload without a question.
import router
import widgets/dialog

// `subject` says what's being edited, as in "this glaze".
pub view DraftDialog(label: Str, subject: Str, is_edited: Bool, children: view(), on.close) {
  task guard_edits {
    run while is_edited

    await router.ask_before_leaving("Leave without saving {subject}?")
  }

  // Escape also closes a field's list of choices, so it's easy to press once too often.
  action escape() {
    skip if running

    if not is_edited
        or await dialog.confirm(
          "Discard the changes to {subject}?",
          accept: "Discard",
          decline: "Keep editing",
          is_destructive: true,
        ) {
      await on.close()
    }
  }

  <dialog.AlertDialog aria-label={label} on.close={escape()}>children()</dialog.AlertDialog>
}
