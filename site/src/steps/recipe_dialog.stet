// Saves a glaze once all that's typed can be read, no lock refuses it and any question is answered.
import ../rules/bases { Base }
import ../rules/blend { Corner }
import ../rules/glaze_edit { GlazeEdit }
import ../rules/glaze_form { BadRow, GlazeForm }
import ../rules/notebook { Notebook, RecipeLock }
import ../store
import ./glaze_editor { GlazeEditor }
import ./recipe_questions { LockQuestion, may_replace }

pub view RecipeDialog(notebook: Notebook, corner: Corner, on.close) {
  var problem: Text? = none
  var about_to_lock: GlazeEdit? = none

  fn submit(form: GlazeForm) {
    change = form.read() catch bad_row {
      @problem = explain_row(bad_row)
      return
    }

    save(change, may_lock: false)
  }

  // This starts over once locking is agreed to, since another tab may have saved meanwhile.
  action save(change: GlazeEdit, may_lock: Bool) {
    skip if running

    newest = store.newest()
    saved = newest.bases.at(corner)
    base = change.laid_over(saved)
    (@problem, @about_to_lock) = (none, none)
    if lock_against(newest, corner, base) is some(lock) {
      @problem = explain_lock(lock)
    } else if newest.would_lock(corner, base) and not may_lock {
      @about_to_lock = change
    } else if await may_replace(corner, change, saved) {
      save_base(corner, base)
      await on.close()
    }
  }

  <GlazeEditor
    notebook={notebook}
    corner={corner}
    problem={@problem}
    on.submit={submit(value)}
    on.close={on.close()}
  />
  if @about_to_lock is some(change) {
    <LockQuestion
      corner={corner}
      recipe={change.typed.ingredients}
      on.accept={save(change, may_lock: true)}
      on.decline={@about_to_lock = none}
    />
  }
}

fn lock_against(take trial: Notebook, corner: Corner, base: Base) -> RecipeLock? {
  trial.set_base(corner, base) catch lock { return lock }
  none
}

// The glaze was just tried on the newest notebook, so only a save in the same instant could lock
// it out.
fn save_base(corner: Corner, base: Base) {
  store.change(it => it.set_base(corner, base) catch _ {})
}

fn explain_row(bad_row: BadRow) -> Text {
  match bad_row {
    :no_material(number) => "Name the material in row {number}."
    :no_amount(material) => "Enter an amount for {material}."
  }
}

table explain_lock(lock: RecipeLock) -> Str {
  :results_or_later_rounds => "Results now rest on this recipe, so it can't be changed."
  :weighed_cups            => "Cups have now been weighed from this recipe, so it can't be changed."
}
