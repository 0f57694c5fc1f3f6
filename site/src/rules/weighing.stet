// Turns a blend into weights that a scale can read.
import json { Json }
import ./bases { Bases, Material }
import ./blend { Blend }
import ./rounding { Portion, apportion }

pub type Grams = Decimal(2)
pub type BatchSize = Grams where 1 <= it <= 100_000, "Enter a batch from 1 to 100000 g."

// The smallest difference that a scale shows.
pub table Scale | step: Grams | places: Int {
  hundredth     | 0.01        | 2
  fiftieth      | 0.02        | 2
  twentieth     | 0.05        | 2
  tenth         | 0.1         | 1
  fifth         | 0.2         | 1
  half          | 0.5         | 1
  one           | 1           | 0
  two           | 2           | 0
  five          | 5           | 0
}

pub fn Scale.can_read(self, weight: Grams) -> Bool { weight.units % @step.units == 0 }

// Writes a weight as the scale's display would.
pub fn Scale.show(self, weight: Grams) -> Text {
  require @can_read(weight) and weight >= 0

  match @places {
    0 => "{weight.units / 100}"
    1 => "{weight.units / 100}.{weight.units / 10 % 10}"
    else => "{weight}"
  }
}

// No readable weights could add up to a size that the scale can't read, so there's no such batch.
pub data Batch { size: BatchSize, scale: Scale } where scale.can_read(size)
pub Batch is Json

pub fn Batch.readable(size: BatchSize?, scale: Scale) -> Batch? {
  if size is some(grams) and scale.can_read(grams) { Batch { size: grams, scale } } else { none }
}

// The merged materials of three bases that each have a recipe.
pub type Shelf { pub readonly materials: List<Material> }

pub fn Shelf.of(bases: Bases) -> Shelf? {
  if [bases.a, bases.b, bases.c].any(base => base.ingredients.is_empty()) { return none }
  Shelf { materials: bases.merged().values() }
}

// Returns each material's exact portion of a blend. The bases are blended by dry weight, so each is
// scaled by the other two's totals, which gives them the same total without dividing.
pub fn Shelf.recipe(self, blend: Blend) -> List<Portion> {
  claim result.size == @materials.size

  total_a = i128(@materials.sum(it => it.a))
  total_b = i128(@materials.sum(it => it.b))
  total_c = i128(@materials.sum(it => it.c))
  from_a = total_b * total_c * blend.a
  from_b = total_a * total_c * blend.b
  from_c = total_a * total_b * blend.c
  @materials.map(it => Portion(from_a * it.a + from_b * it.b + from_c * it.c))
}

// Returns a weight for each of the shelf's materials.
pub fn Shelf.weigh(self, blend: Blend, batch: Batch) -> List<Grams> {
  claim result.size == @materials.size and result.sum() == batch.size
  claim every weight in result { weight >= 0 and batch.scale.can_read(weight) }

  // Making the total exact never moves a material by as much as one step of the scale.
  spec exact = @recipe(blend)
  claim every i in 0..result.size {
    -batch.scale.step.units * exact.sum()
      < batch.size.units * exact[i] - result[i].units * exact.sum()
      < batch.scale.step.units * exact.sum()
  }

  claim every i in 0..result.size { exact[i] > 0 or result[i] == 0 }

  step = batch.scale.step
  apportion(batch.size.units / step.units, @recipe(blend)).map(steps => step * steps)
}
