// The step in which the plate, the three glazes and the first triangle are described.
import icons { Icon }
import ../rules/blend { Corner }
import ../rules/notebook { Notebook }
import ../store
import ./next_round { TileCountField }
import ./plate { PlatePanel }
import ./recipe_dialog { RecipeDialog }
import ./recipe_list { RecipeList }
import ./rename_dialog { RenameDialog }

pub view SetupStep(notebook: Notebook) {
  <div class="setup">
    <div class="glazes">
      <section class="panel overview">
        <h2>"Three glazes, one at each corner"</h2>
        <p>
          "Enter their recipes, weigh out the blends, fire them and paint what came out. The notebook finds the safest match for your plate, and lays out a finer triangle around it."
        </p>
        <div class="field-pair">
          <TitleField title={notebook.title}/>
          <TileCountField
            label="Tiles in round 1"
            divisions={notebook.rounds[0].triangle.divisions}
            disabled={notebook.has_any_lock()}
            on.pick={store.change(it => it.resize_first_round(value))}
          />
        </div>
        if notebook.is_weighed {
          <p class="hint lock">
            <Icon name={icons.lock}/>
            " The recipes and the number of tiles are locked because round 1's cups are weighed. "
            if notebook.has_results_or_later_rounds() {
              "Unticking “These cups are weighed” in its Weigh step lifts only that lock."
            } else {
              "To unlock them, untick “These cups are weighed” in its Weigh step."
            }
          </p>
        }
        if notebook.has_results_or_later_rounds() {
          <p class="hint lock">
            <Icon name={icons.lock}/>
            " Recipes are locked once results or later rounds rest on them. To use others, start a new notebook from the Notebook menu."
          </p>
        }
        <RenameButton has_materials={not notebook.bases.material_names().is_empty()}/>
      </section>
      for corner in Corner.all { <BaseCard notebook={notebook} corner={corner}/> }
    </div>
    <PlatePanel target={notebook.target}/>
  </div>
}

view TitleField(title: Str) {
  // Each key is saved, and together they make one step of Undo.
  var is_typing = false

  fn retitle(typed: Str) {
    if store.change(it => it.title = typed, joins_last: @is_typing) { @is_typing = true }
  }

  <label>
    "Notebook title"
    <input value={title} on.input={retitle(value)} on.blur={@is_typing = false}/>
  </label>
}

view RenameButton(has_materials: Bool) {
  var is_renaming = false

  <div class="row">
    <button disabled={not has_materials} on.click={@is_renaming = true}>"Rename a material"</button>
    if not has_materials {
      <span class="hint">"No glaze has a recipe yet, so there's nothing to rename."</span>
    }
    if @is_renaming { <RenameDialog on.close={@is_renaming = false}/> }
  </div>
}

view BaseCard(notebook: Notebook, corner: Corner) {
  var is_editing = false
  live ingredients = notebook.bases.at(corner).ingredients

  <section class="panel base" data-corner={corner.name}>
    <h2><span class="letter">"{corner.letter} "</span>{notebook.bases.name_of(corner)}</h2>
    if @ingredients.is_empty() {
      <p class="hint">
        "No recipe yet. For a ready-made dry glaze, enter it as a single material."
      </p>
    } else {
      <RecipeList recipe={@ingredients}/>
    }
    <button class.primary={@ingredients.is_empty()} on.click={@is_editing = true}>
      if notebook.is_recipe_locked(corner) {
        "Rename glaze {corner.letter}"
      } else {
        "Edit glaze {corner.letter}"
      }
    </button>
  </section>
  if @is_editing {
    <RecipeDialog notebook={notebook} corner={corner} on.close={@is_editing = false}/>
  }
}
