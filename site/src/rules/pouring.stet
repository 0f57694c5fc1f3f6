// Mixes a round's three corners in batches, and pours its cups from those.
import ./mixing { SparePercent, WaterPercent }
import ./notebook { Notebook, TileId }
import ./rounding { Portion }
import ./sheets { Sheet, lines_of }
import ./triangle { Triangle }
import ./weighing { Batch, Grams, Scale, Shelf }

// These are in the order of a triangle's `corner_cells`, which is also the order that wins ties.
pub const corner_names: List<Text> = ["Top", "Left", "Right"]

// The most that a corner batch may weigh, with its water.
pub const heaviest_batch: Grams = 100_000

// The sheet has the dry materials. `poured` and `left_over` include the water.
pub data CornerBatch { sheet: Sheet, poured: Grams, left_over: Grams }

// Each of the batches has `batch_dry` of materials and `batch_water`.
pub data Pouring {
  cup_water: Grams,
  cups: List<Sheet>,
  batch_dry: Grams,
  batch_water: Grams,
  batches: List<CornerBatch>,
}

// What each batch would have weighed, with its water.
pub data TooHeavy { weight: Grams }

pub fn Pouring.of(
  shelf: Shelf,
  notebook: Notebook,
  round: Size,
  cup: Batch,
  water: WaterPercent,
  spare: SparePercent,
) -> Pouring {
  require round < notebook.rounds.size

  triangle = notebook.rounds[round].triangle
  cup_water = water_for(cup, water)
  wet = cup.size + cup_water
  cups = notebook.tiles_of(round).map(id => cup_sheet(triangle, id, wet, cup.scale))

  poured = List.filled_by(3, corner => cups.sum(sheet => sheet.lines[corner].weight))
  cup_count = cups_to_cover(max(poured[0], max(poured[1], poured[2])), spare, wet)
  batch_wet = wet * cup_count
  if batch_wet > heaviest_batch { fail TooHeavy { weight: batch_wet } }

  dry = Batch { size: cup.size * cup_count, scale: cup.scale }
  batches = List.filled_by(3, corner => {
    blend = triangle.blend_at(triangle.corner_cells()[corner])
    CornerBatch {
      sheet: Sheet.of(shelf, "{round + 1}-{corner_names[corner]}", blend, dry),
      poured: poured[corner],
      left_over: batch_wet - poured[corner],
    }
  })

  Pouring { cup_water, cups, batch_dry: dry.size, batch_water: cup_water * cup_count, batches }
}

fn cups_to_cover(poured: Grams, spare: SparePercent, wet: Grams) -> Int {
  (poured.units * (100 + spare)).ceil_div(wet.units * 100)
}

fn water_for(cup: Batch, percent: WaterPercent) -> Grams {
  step = cup.scale.step
  step * ((cup.size.units / step.units * percent + 50) / 100)
}

fn cup_sheet(triangle: Triangle, id: TileId, wet: Grams, scale: Scale) -> Sheet {
  shares = triangle.corner_shares(id.cell).map(share => Portion(share))
  Sheet {
    label: id.label(),
    blend: triangle.blend_at(id.cell),
    lines: lines_of(corner_names, shares, scale.divide(wet, shares)),
  }
}
