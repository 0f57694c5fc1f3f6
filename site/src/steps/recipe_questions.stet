// The two questions that saving a glaze may ask.
import widgets/dialog
import ../questions { may_destroy }
import ../rules/bases { Base, Ingredient }
import ../rules/blend { Corner }
import ../rules/glaze_edit { GlazeEdit }
import ./recipe_list { RecipeList }

// The focus starts on declining, so that an Enter too many locks nothing.
pub view LockQuestion(corner: Corner, recipe: [Ingredient], on.accept, on.decline) {
  <dialog.AlertDialog aria-label="Lock glaze {corner.letter}'s recipe?" on.close={on.decline()}>
    <div class="stack lock-question">
      <h2>"Lock glaze {corner.letter}'s recipe?"</h2>
      <RecipeList recipe={recipe}>
        <li><b>"Total "</b><b>"{recipe.sum(it => it.amount)}"</b></li>
      </RecipeList>
      <p>
        "Results or later rounds already rest on this glaze, so its recipe can't be changed afterwards."
      </p>
      <footer class="row">
        <button class="end" autofocus on.click={on.decline()}>"Keep editing"</button>
        <button class="primary" on.click={on.accept()}>"Save and lock"</button>
      </footer>
    </div>
  </dialog.AlertDialog>
}

// Asks, if the change would take the place of something that another tab has saved.
pub fn may_replace(corner: Corner, change: GlazeEdit, saved: Base) -> Bool {
  var at_stake = List<Text>()
  if change.clashes_in_name(saved) {
    at_stake.push(
      "Its name is now {if saved.name.is_empty() { "blank" } else { "“{saved.name}”" }}."
    )
  }

  if change.clashes_in_rows(saved) {
    rows = saved.ingredients.map(it => "{it.name} {it.amount}")
    at_stake.push("Its recipe is now {if rows.is_empty() { "empty" } else { rows.join(", ") }}.")
  }

  if at_stake.is_empty() { return true }
  question = "Replace another tab's changes to glaze {corner.letter}?"
  await may_destroy(question, "Replace", detail: at_stake.join(" "), decline: "Keep editing")
}
