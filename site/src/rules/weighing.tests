import ./bases { Amount, Base, Ingredient }
import ./blend { whole }
import ./samples { base, shelf_of, untidy_bases }

const thirds = Blend { a: whole / 3, b: whole / 3, c: whole / 3 }

test "shared ingredients merge, whatever their case and spacing" {
  expect shelf_of(untidy_bases).materials == [
    Material { name: "Silica", a: 6000, b: 100 },
    Material { name: "Ball clay", a: 4000, c: 19_900 },
    Material { name: "Whiting", b: 300 },
    Material { name: "Cobalt", c: 100 },
  ]
}

test "bases are blended by dry weight, whatever their recipes add up to" {
  shelf = shelf_of(untidy_bases)
  blend = Blend { a: whole / 2, b: whole * 3 / 10, c: whole / 5 }
  expect shelf.weigh(blend, Batch { size: 100, scale: :tenth }) == [37.5, 39.9, 22.5, 0.1]

  // The exact weights are 28.33, 46.5, 25 and 0.17.
  expect shelf.weigh(thirds, Batch { size: 100, scale: :one }) == [28, 47, 25, 0]
}

expect Shelf.of(Bases { ..untidy_bases, b: Base {} }) is none

expect Scale.all.map(scale => scale.show(scale.step * 3))
  == ["0.03", "0.06", "0.15", "0.3", "0.6", "1.5", "3", "6", "15"]

test "the largest recipes can be weighed in the largest batch" {
  largest = Base {
    ingredients: List.filled(bases.max_ingredients, Ingredient { name: "Frit", amount: 10_000 }),
  }

  shelf = shelf_of(Bases { a: largest, b: largest, c: largest })
  expect shelf.weigh(thirds, Batch { size: 100_000, scale: :hundredth }) == [100_000]
}

test "weights agree with a plain sum in floats" (amounts: [Amount; 6], scale: Scale) {
  shelf = shelf_of(Bases {
    a: base([("x", amounts[0]), ("y", amounts[1])]),
    b: base([("y", amounts[2]), ("z", amounts[3])]),
    c: base([("z", amounts[4]), ("x", amounts[5])]),
  })

  firsts = [0, 2, 4].map(i => F64(amounts[i].units) / F64(amounts[i].units + amounts[i + 1].units))
  expected = [
    250.0 * firsts[0] + 100.0 * (1.0 - firsts[2]),
    150.0 * firsts[1] + 250.0 * (1.0 - firsts[0]),
    100.0 * firsts[2] + 150.0 * (1.0 - firsts[1]),
  ]

  blend = Blend { a: whole / 2, b: whole * 3 / 10, c: whole / 5 }
  for i, weight in shelf.weigh(blend, Batch { size: 500, scale }) {
    expect (F64(weight.units) - expected[i] * 100.0).abs() < F64(scale.step.units)
  }
}

test "a weight reads back exactly from how the scale shows it" (scale: Scale, steps: u32) {
  weight = scale.step * Int(steps)
  expect Grams.read(scale.show(weight)) == weight
}
