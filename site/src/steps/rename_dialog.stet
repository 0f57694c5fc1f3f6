// Renames one material in all three glazes.
import unicode
import ../questions { may_destroy }
import ../rules/notebook { Notebook, RenameRefusal }
import ../store
import ./guarded_dialog { GuardedDialog }

table explain(refusal: RenameRefusal) -> Str {
  :blank   => "Enter a name for the material."
  :missing => "That material has been renamed or removed since this list was opened."
  :taken   => "Another material has that name, and joining the two would change a locked recipe. Choose another name."
}

pub view RenameDialog(on.close) {
  // The list stays as it opened, so that another tab's save can't change which one is picked.
  var materials = store.notebook.bases.material_names()
  var picked: Size = 0
  var name = ""
  var problem: RenameRefusal? = none

  action submit() {
    skip if running

    (material, typed) = (copy @materials[@picked], unicode.trim(@name))
    newest = store.newest()
    @problem = refusal_of(newest, material, typed)
    if @problem is not none { return }
    if newest.bases.would_join(material, typed) {
      detail = "“{typed}” is already a material, so the sheets would weigh the two as one."
      if not await may_destroy("Join {material} with {typed}?", "Join", detail: detail) { return }
    }

    store.change(it => {
      it.rename_material(material, typed) catch _ { panic("it was tried on this notebook first") }
    })

    await on.close()
  }

  <GuardedDialog
    label="Rename a material"
    subject="this material's name"
    has_typing={not @name.is_blank()}
    on.close={on.close()}
  >
    <form on.submit={submit()}>
      <h2>"Rename a material"</h2>
      <label>
        "Material"
        <select value={edit @picked}>
          for i, material in @materials key i { <option value="{i}">{material}</option> }
        </select>
      </label>
      <label>"New name" <input value={edit @name}/></label>
      <p class="hint">
        "It changes in every glaze and on every sheet. The amounts stay as they are."
      </p>
      if @problem is some(refusal) { <p class="danger" role="alert">{explain(refusal)}</p> }
      <footer>
        <button type="button" on.click={on.close()}>"Cancel"</button>
        <button class="primary">"Save"</button>
      </footer>
    </form>
  </GuardedDialog>
}

fn refusal_of(take trial: Notebook, material: Str, name: Str) -> RenameRefusal? {
  trial.rename_material(material, name) catch refusal { return refusal }
  none
}
