// A dialog whose typing isn't dropped by Escape or a reload without a question.
import router
import widgets/dialog

// `subject` says what's being edited, as in "this glaze".
pub view GuardedDialog(label: Str, subject: Str, has_typing: Bool, children: view(), on.close) {
  task guard_typing {
    run while has_typing

    await router.ask_before_leaving("Leave without saving {subject}?")
  }

  // Escape also closes a field's list of choices, so it's easy to press once too often.
  action escape() {
    skip if running

    if not has_typing
        or await dialog.confirm(
          "Discard the changes to {subject}?",
          accept: "Discard",
          decline: "Keep editing",
          is_destructive: true,
        ) {
      await on.close()
    }
  }

  <dialog.AlertDialog aria-label={label} on.close={escape()}>children()</dialog.AlertDialog>
}
