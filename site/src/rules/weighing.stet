// Turns a blend into weights that a scale can read.
import json { Json }
import ./bases { Bases, Material, listed_amount, material_key, total_amount }
import ./blend { Blend, Corner, whole }
import ./rounding { Portion, apportion, is_closest }

pub type Grams = Decimal(2)
pub type BatchSize = Grams where 1 <= it <= 100_000, "Enter a batch from 1 to 100000 g."

// The smallest difference that a scale shows.
pub table Scale | step: Grams | places: Int {
  hundredth     | 0.01        | 2
  fiftieth      | 0.02        | 2
  twentieth     | 0.05        | 2
  tenth         | 0.1         | 1
  fifth         | 0.2         | 1
  half          | 0.5         | 1
  one           | 1           | 0
  two           | 2           | 0
  five          | 5           | 0
}

pub fn Scale.can_read(self, weight: Grams) -> Bool { weight.units % @step.units == 0 }

// Divides a weight in proportion to `portions`, in whole steps.
pub fn Scale.divide(self, total: Grams, portions: [Portion]) -> List<Grams> {
  require @can_read(total) and total >= 0 and portions.sum() > 0
  claim result.size == portions.size and result.sum() == total
  claim every i, weight in result {
    weight >= 0
      and @can_read(weight)
      and -@step.units * portions.sum()
        < total.units * portions[i] - weight.units * portions.sum()
        < @step.units * portions.sum()
      and (portions[i] > 0 or weight == 0)
  }

  spec steps = result.map(weight => weight.units / @step.units)
  claim is_closest(steps, total.units / @step.units, portions)

  step = @step
  apportion(total.units / step.units, portions).map(count => step * count)
}

// Writes a weight as the scale's display would.
pub fn Scale.show(self, weight: Grams) -> Text {
  require @can_read(weight) and weight >= 0

  match @places {
    0 => "{weight.units / 100}"
    1 => "{weight.units / 100}.{weight.units / 10 % 10}"
    else => "{weight}"
  }
}

// No readable weights could add up to a size that the scale can't read, so there's no such batch.
pub data Batch { size: BatchSize, scale: Scale } where scale.can_read(size)
pub Batch is Json

pub fn Batch.readable(size: BatchSize?, scale: Scale) -> Batch? {
  if size is some(grams) and scale.can_read(grams) { Batch { size: grams, scale } } else { none }
}

// The merged materials of three bases that each have a recipe.
pub type Shelf { pub readonly materials: List<Material> }
  claim @materials.sum(it => it.a) > 0
  claim @materials.sum(it => it.b) > 0
  claim @materials.sum(it => it.c) > 0

pub fn Shelf.of(bases: Bases) -> Shelf? {
  claim (result is none) == any corner: Corner { bases.at(corner).ingredients.is_empty() }
  claim if result is some(shelf) { is_stocked_from(shelf.materials, bases) }

  if [bases.a, bases.b, bases.c].any(base => base.ingredients.is_empty()) { return none }
  Shelf { materials: bases.merged().values() }
}

// Returns each material's exact portion of a blend. The bases are blended by dry weight, so each is
// scaled by the other two's totals, which gives them the same total without dividing.
pub fn Shelf.recipe(self, blend: Blend) -> List<Portion> {
  claim result.size == @materials.size

  spec totals = Totals {
    a: @materials.sum(it => it.a),
    b: @materials.sum(it => it.b),
    c: @materials.sum(it => it.c),
  }

  claim result.sum() == totals.denominator()
  claim every i, material in @materials {
    result[i] == totals.numerator(blend, material.a, material.b, material.c)
  }

  total_a = i128(@materials.sum(it => it.a))
  total_b = i128(@materials.sum(it => it.b))
  total_c = i128(@materials.sum(it => it.c))
  from_a = total_b * total_c * blend.a
  from_b = total_a * total_c * blend.b
  from_c = total_a * total_b * blend.c
  @materials.map(it => Portion(from_a * it.a + from_b * it.b + from_c * it.c))
}

// Returns a weight for each of the shelf's materials.
pub fn Shelf.weigh(self, blend: Blend, batch: Batch) -> List<Grams> {
  claim result.size == @materials.size and result.sum() == batch.size
  claim every weight in result { weight >= 0 and batch.scale.can_read(weight) }

  // Making the total exact never moves a material by as much as one step of the scale.
  spec exact = @recipe(blend)
  claim every i in 0..result.size {
    -batch.scale.step.units * exact.sum()
      < batch.size.units * exact[i] - result[i].units * exact.sum()
      < batch.scale.step.units * exact.sum()
  }

  // The weights that are rounded up are those that were nearest to the next step.
  spec steps = result.map(weight => weight.units / batch.scale.step.units)
  claim is_closest(steps, batch.size.units / batch.scale.step.units, exact)

  claim every i in 0..result.size { exact[i] > 0 or result[i] == 0 }

  batch.scale.divide(batch.size, @recipe(blend))
}

// Each material is there once, with just what each base lists under its name, and none is missing.
pub spec fn is_stocked_from(materials: [Material], bases: Bases) -> Bool {
  has_amounts = every material in materials {
    key = material_key(material.name)
    material.a == listed_amount(bases.a.ingredients, key)
      and material.b == listed_amount(bases.b.ingredients, key)
      and material.c == listed_amount(bases.c.ingredients, key)
  }

  has_no_repeats = every later in 0..materials.size {
    every earlier in 0..later {
      material_key(materials[earlier].name) != material_key(materials[later].name)
    }
  }

  has_every_name = every corner: Corner {
    every ingredient in bases.at(corner).ingredients {
      any material in materials { material_key(material.name) == material_key(ingredient.name) }
    }
  }

  has_amounts
    and has_every_name
    and has_no_repeats
    and materials.sum(it => it.a) == total_amount(bases.a.ingredients)
    and materials.sum(it => it.b) == total_amount(bases.b.ingredients)
    and materials.sum(it => it.c) == total_amount(bases.c.ingredients)
}

// What each base's amounts add up to. A material's share of a blend is the sum, over the bases, of
//
//     (the blend's parts of the base / whole) × (the base's amount of the material / its total)
//
// Proofs have no fractions, so that's written as a numerator over a denominator.
pub spec data Totals { a: Int, b: Int, c: Int }

pub spec fn Totals.denominator(self) -> Int { whole * @a * @b * @c }

pub spec fn Totals.numerator(self, blend: Blend, in_a: Int, in_b: Int, in_c: Int) -> Int {
  blend.a * in_a * @b * @c + blend.b * in_b * @a * @c + blend.c * in_c * @a * @b
}
