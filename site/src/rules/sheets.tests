import ./bases { Amount, Base, Ingredient, max_ingredients }
import ./blend { whole }
import ./samples { base, shelf_of }

const pure_a = Blend { a: whole, b: 0, c: 0 }

// Nothing is proved about overflow, so this tries the ends of every range that the products use.
test "the largest and the smallest of everything can be weighed" {
  amount: Amount = each(0.01, 10_000)
  is_shared = each(true, false)
  recipes = ["A", "B", "C"].map(letter => Base {
    ingredients: List.filled_by(max_ingredients, i => Ingredient {
      name: if is_shared { "Frit" } else { "{letter}{i}" },
      amount,
    }),
  })

  shelf = shelf_of(Bases { a: recipes[0], b: recipes[1], c: recipes[2] })
  for blend in [pure_a, Blend { a: 1, b: 1, c: whole - 2 }] {
    for batch in [Batch { size: 100_000, scale: :hundredth }, Batch { size: 1, scale: :one }] {
      expect Sheet.of(shelf, "1-1", blend, batch).lines.last()?.running_total == batch.size
    }
  }
}

test "a weight that's moved by exactly 10% isn't rough" {
  for (cobalt, is_rough) in [(Amount(100), false), (Amount(101), true)] {
    // At 100, the exact weight of the cobalt is 10/9 g, and it's rounded to 1.
    glaze = base([("Cobalt", cobalt), ("Frit", 8900)])
    shelf = shelf_of(Bases { a: glaze, b: glaze, c: glaze })
    line = Sheet.of(shelf, "1-1", pure_a, Batch { size: 100, scale: :one }).lines[0]
    expect line.weight == 1 and line.is_rough == is_rough
  }
}
