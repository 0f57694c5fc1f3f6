// Weighing sheets, and what to warn of when a scale is too coarse for them.
import ./bases { Bases, listed_amount, material_key, total_amount }
import ./blend { Blend }
import ./rounding { Portion }
import ./weighing { Batch, Grams, Shelf, Totals }

// A line is rough if rounding moved its weight by more than this.
pub const rough_percent = 10

// `running_total` is what the scale reads once this line is in the cup. A material that the blend
// has none of isn't used, but one that only rounds to nothing is.
pub data Line { name: Text, weight: Grams, running_total: Grams, is_used: Bool, is_rough: Bool }

// A sheet has a line for each of the shelf's materials, in its order, or for each corner batch.
pub data Sheet { key label: Text, blend: Blend, lines: List<Line> }

pub fn Sheet.of(shelf: Shelf, label: Str, blend: Blend, batch: Batch) -> Sheet {
  claim result.lines.sum(line => line.weight) == batch.size
  claim every line in result.lines { line.weight >= 0 and batch.scale.can_read(line.weight) }
  claim every line in result.lines { line.is_used or line.weight == 0 }
  claim result.lines.map(line => line.weight) == shelf.weigh(blend, batch)

  // Each weight is beside its own material's name, on a sheet that says which blend it is.
  claim result.lines.map(line => line.name) == shelf.materials.map(material => material.name)
  claim result.label == label and result.blend == blend

  claim every i, line in result.lines {
    line.running_total == result.lines[..i + 1].sum(it => it.weight)
  }

  // Even a trace is listed, and a weight is marked just when rounding has moved it too far.
  spec recipe = shelf.recipe(blend)
  claim every i, line in result.lines { line.is_used == (recipe[i] > 0) }
  claim every i, line in result.lines {
    line.is_rough == is_far_from(line.weight.units * recipe.sum(), recipe[i] * batch.size.units)
  }

  names = shelf.materials.map(material => material.name)
  Sheet { label, blend, lines: lines_of(names, shelf.recipe(blend), shelf.weigh(blend, batch)) }
}

// Sets out the weights that these exact portions were rounded to.
pub fn lines_of(names: [Text], portions: [Portion], weights: [Grams]) -> List<Line> {
  require names.size == weights.size and portions.size == weights.size
  require weights.sum() >= 0
  claim result.map(line => line.name) == names and result.map(line => line.weight) == weights
  claim every i, line in result {
    line.running_total == weights[..i + 1].sum()
      and line.is_used == (portions[i] > 0)
      and line.is_rough
        == is_far_from(line.weight.units * portions.sum(), portions[i] * weights.sum().units)
  }

  all_portions: i128 = portions.sum()
  total = weights.sum()
  var lines = List<Line>()
  for i, weight in weights {
    exact = portions[i] * i128(total.units)
    error = (all_portions * weight.units - exact).abs()
    lines.push(Line {
      name: names[i],
      weight,
      running_total: weights[..i + 1].sum(),
      is_used: portions[i] > 0,
      is_rough: error > exact / (100 / rough_percent),
    })
  }

  lines
}

spec fn is_far_from(got: Int, wanted: Int) -> Bool {
  got * 100 > wanted * (100 + rough_percent) or got * 100 < wanted * (100 - rough_percent)
}

// From end to end: each line is less than one step from the exact weight of the material that it
// names, by the recipes as they were entered.
pub proof fn follows_the_recipes(bases: Bases, label: Str, blend: Blend, batch: Batch) {
  claim if Shelf.of(bases) is some(shelf) {
    every line in Sheet.of(shelf, label, blend, batch).lines {
      is_near_exact(line, bases, blend, batch)
    }
  }
}

spec fn is_near_exact(line: Line, bases: Bases, blend: Blend, batch: Batch) -> Bool {
  (a, b, c) = (bases.a.ingredients, bases.b.ingredients, bases.c.ingredients)
  key = material_key(line.name)
  base_totals = Totals { a: total_amount(a), b: total_amount(b), c: total_amount(c) }
  share = base_totals.numerator(
    blend,
    listed_amount(a, key),
    listed_amount(b, key),
    listed_amount(c, key),
  )
  all_shares = base_totals.denominator()
  step = batch.scale.step.units
  -step * all_shares < batch.size.units * share - line.weight.units * all_shares < step * all_shares
}

// Returns the labels of the sheets that weigh out just the same as another.
pub fn alike_labels(sheets: [Sheet]) -> List<Text> {
  weights = sheets.map(sheet => sheet.lines.map(line => line.weight))
  var labels = List<Text>()
  for i, one in weights {
    if weights.count(other => other == one) > 1 { labels.push(sheets[i].label) }
  }

  labels
}

// Returns how much of each material all the sheets take.
pub fn totals(shelf: Shelf, sheets: [Sheet]) -> List<(Text, Grams)> {
  List.filled_by(
    shelf.materials.size,
    i => (copy shelf.materials[i].name, sheets.sum(sheet => sheet.lines[i].weight)),
  )
}

test "both sheets of a matching pair count as alike" {
  sheet = Sheet { label: "1-1", blend: Blend { a: blend.whole, b: 0, c: 0 }, lines: [] }
  expect alike_labels([sheet]).is_empty()
  expect alike_labels([sheet, Sheet { ..sheet, label: "1-2" }]) == ["1-1", "1-2"]
}
