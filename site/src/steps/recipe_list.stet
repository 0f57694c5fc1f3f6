// Lists a recipe's materials with their amounts.
import ../rules/bases { Ingredient }

pub view RecipeList(recipe: [Ingredient], children: view()) {
  <ul class="pairs">
    for i, ingredient in recipe key i {
      <li><span>"{ingredient.name} "</span><span>"{ingredient.amount}"</span></li>
    }
    children()
  </ul>
}
