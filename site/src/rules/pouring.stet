// Mixes a round's three corners in batches, and pours its cups from those.
import ./mixing { WaterPercent }
import ./notebook { TileId }
import ./rounding { Portion }
import ./sheets { Sheet, lines_of }
import ./triangle { Triangle }
import ./weighing { Batch, Grams, Scale }

// These are in the order of a triangle's `corner_cells`, which is also the order that wins ties.
pub const corner_names: List<Text> = ["Top", "Left", "Right"]

fn cup_water(cup: Batch, percent: WaterPercent) -> Grams {
  step = cup.scale.step
  step * ((cup.size.units / step.units * percent + 50) / 100)
}

fn cup_sheet(triangle: Triangle, id: TileId, wet: Grams, scale: Scale) -> Sheet {
  shares = triangle.corner_shares(id.cell).map(share => Portion(share))
  Sheet {
    label: id.label(),
    blend: triangle.blend_at(id.cell),
    lines: lines_of(corner_names, shares, scale.divide(wet, shares)),
  }
}
