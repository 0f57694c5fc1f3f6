// Mixes a round's three corners in batches, and pours its cups from those.
import ./blend { Blend, Corner }
import ./mixing { SparePercent, WaterPercent }
import ./notebook { Notebook, TileId }
import ./rounding { Portion }
import ./sheets { Line, Sheet, lines_of }
import ./triangle { Triangle }
import ./weighing { Batch, Grams, Scale, Shelf }

// These are in the order of a triangle's `corner_cells`, which is also the order that wins ties.
pub const corner_names: List<Text> = ["Top", "Left", "Right"]

// The most that a corner batch may weigh, with its water.
pub const heaviest_batch: Grams = 100_000

// The sheet has the dry materials. `poured` and `left_over` include the water.
pub data CornerBatch { sheet: Sheet, poured: Grams, left_over: Grams }

// Each of the batches has `batch_dry` of materials and `batch_water`.
pub data Pouring {
  cup_water: Grams,
  cups: List<Sheet>,
  batch_dry: Grams,
  batch_water: Grams,
  batches: List<CornerBatch>,
}

// What each batch would have weighed, with its water.
pub data TooHeavy { weight: Grams }

pub fn Pouring.of(
  shelf: Shelf,
  notebook: Notebook,
  round: Size,
  cup: Batch,
  water: WaterPercent,
  spare: SparePercent,
) -> Pouring {
  require round < notebook.rounds.size

  // Every tile has a cup, which before rounding is exactly its blend.
  spec tiles = notebook.tiles_of(round)
  claim if succeeds { result.cups.size == tiles.size and result.batches.size == 3 }
  claim if succeeds {
    every id in tiles {
      shares = notebook.rounds[round].triangle.corner_shares(id.cell)
      is_mix_of(result.batches, shares, notebook.blend_at(id))
    }
  }

  claim if succeeds {
    result.cups == cup_sheets(notebook, round, cup.size + water_for(cup, water), cup.scale)
  }

  claim if succeeds { result.cup_water == water_for(cup, water) }

  // Each batch is its corner tile's blend, weighed like any other sheet.
  claim if succeeds {
    1 <= result.batch_dry <= 100_000 and cup.scale.can_read(result.batch_dry)
  }

  claim if succeeds {
    every corner, batch in result.batches {
      cell = notebook.rounds[round].triangle.corner_cells()[corner]
      batch.sheet
        == Sheet.of(
          shelf,
          "{round + 1}-{corner_names[corner]}",
          notebook.blend_at(TileId { round, cell }),
          Batch { size: result.batch_dry, scale: cup.scale },
        )
    }
  }

  // No batch runs out, going by the weights on its own sheet and on its cups'.
  claim if succeeds {
    every corner, batch in result.batches {
      held = batch.sheet.lines.sum(line => line.weight).units + result.batch_water.units
      taken = taken_from(result.cups, corner)
      held * 100 >= taken * (100 + spare)
        and batch.poured.units == taken
        and batch.left_over.units == held - taken
    }
  }

  // The batches are as wet as the cups, and one cup fewer wouldn't do.
  claim if succeeds {
    count = result.batch_dry.units / cup.size.units
    result.batch_dry.units == count * cup.size.units
      and result.batch_water.units == count * result.cup_water.units
      and falls_short(count - 1, result.cups, cup.size.units + result.cup_water.units, spare)
  }

  // It's refused only if the most cups that a batch may hold wouldn't do.
  claim if succeeds {
    result.batch_dry.units + result.batch_water.units <= 100_000 * 100
  }

  claim if fails {
    full = cup.size + water_for(cup, water)
    wanted = cup_sheets(notebook, round, full, cup.scale)
    falls_short(100_000 * 100 / full.units, wanted, full.units, spare)
  }

  triangle = notebook.rounds[round].triangle
  cup_water = water_for(cup, water)
  wet = cup.size + cup_water
  cups = cup_sheets(notebook, round, wet, cup.scale)

  poured = List.filled_by(3, corner => poured_from(cups, corner))
  cup_count = cups_to_cover(max(poured[0], max(poured[1], poured[2])), spare, wet)
  batch_wet = wet * cup_count
  if batch_wet > heaviest_batch { fail TooHeavy { weight: batch_wet } }

  dry = Batch { size: cup.size * cup_count, scale: cup.scale }
  batches = List.filled_by(3, corner => {
    blend = triangle.blend_at(triangle.corner_cells()[corner])
    CornerBatch {
      sheet: Sheet.of(shelf, "{round + 1}-{corner_names[corner]}", blend, dry),
      poured: poured[corner],
      left_over: batch_wet - poured[corner],
    }
  })

  Pouring { cup_water, cups, batch_dry: dry.size, batch_water: cup_water * cup_count, batches }
}

fn poured_from(cups: [Sheet], corner: Size) -> Grams {
  require every sheet in cups { corner < sheet.lines.size }
  claim result.units == taken_from(cups, corner)

  cups.sum(sheet => sheet.lines[corner].weight)
}

fn cups_to_cover(poured: Grams, spare: SparePercent, wet: Grams) -> Int {
  require poured >= 0 and wet > 0
  claim (result - 1) * wet.units * 100 < poured.units * (100 + spare) <= result * wet.units * 100

  (poured.units * (100 + spare)).ceil_div(wet.units * 100)
}

fn water_for(cup: Batch, percent: WaterPercent) -> Grams {
  // It's the nearest weight that the scale can read, or the larger of two.
  spec half_step = cup.scale.step.units * 50
  claim result >= 0 and cup.scale.can_read(result)
  claim -half_step < result.units * 100 - cup.size.units * percent <= half_step

  step = cup.scale.step
  step * ((cup.size.units / step.units * percent + 50) / 100)
}

fn cup_sheets(notebook: Notebook, round: Size, wet: Grams, scale: Scale) -> List<Sheet> {
  require round < notebook.rounds.size and wet >= 0 and scale.can_read(wet)

  spec tiles = notebook.tiles_of(round)
  claim result.size == tiles.size and every sheet in result { sheet.lines.size == 3 }
  claim every i, id in tiles {
    shares = notebook.rounds[round].triangle.corner_shares(id.cell)
    result[i].label == id.label()
      and result[i].blend == notebook.blend_at(id)
      and divides(result[i].lines, wet.units, shares, scale)
  }

  notebook.tiles_of(round).map(id => cup_sheet(notebook.rounds[round].triangle, id, wet, scale))
}

fn cup_sheet(triangle: Triangle, id: TileId, wet: Grams, scale: Scale) -> Sheet {
  require triangle.has(id.cell) and wet >= 0 and scale.can_read(wet)
  claim divides(result.lines, wet.units, triangle.corner_shares(id.cell), scale)

  shares = triangle.corner_shares(id.cell).map(share => Portion(share))
  Sheet {
    label: id.label(),
    blend: triangle.blend_at(id.cell),
    lines: lines_of(corner_names, shares, scale.divide(wet, shares)),
  }
}

// So many parts of each batch make exactly this blend.
spec fn is_mix_of(batches: [CornerBatch], shares: [Size], blend: Blend) -> Bool {
  batches.size == 3 and shares.size == 3 and shares.sum() > 0 and every base: Corner {
    shares[0] * batches[0].sheet.blend.parts_of(base)
        + shares[1] * batches[1].sheet.blend.parts_of(base)
        + shares[2] * batches[2].sheet.blend.parts_of(base)
      == shares.sum() * blend.parts_of(base)
  }
}

// The portions add up to `wet` hundredths of a gram, and each is readable, beside its corner's
// name, and less than a step from its exact share.
spec fn divides(lines: [Line], wet: Int, shares: [Size], scale: Scale) -> Bool {
  leeway = scale.step.units * shares.sum()
  lines.size == 3
    and shares.size == 3
    and lines.sum(line => line.weight).units == wet
    and every i, line in lines {
      line.name == corner_names[i]
        and line.weight >= 0
        and scale.can_read(line.weight)
        and -leeway < wet * shares[i] - line.weight.units * shares.sum() < leeway
        and line.is_used == (shares[i] > 0)
        and (line.is_used or line.weight == 0)
    }
}

// Whether a batch of `count` cups would lack something that these cups take from it, or the spare.
spec fn falls_short(count: Int, cups: [Sheet], wet: Int, spare: Int) -> Bool {
  most = max(taken_from(cups, 0), max(taken_from(cups, 1), taken_from(cups, 2)))
  count * wet * 100 < most * (100 + spare)
}

spec fn taken_from(cups: [Sheet], corner: Size) -> Int {
  cups.sum(sheet => if sheet.lines.get(corner) is some(line) { line.weight.units } else { 0 })
}
