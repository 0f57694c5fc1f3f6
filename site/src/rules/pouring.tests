import ./samples { shelf_of, untidy_bases }
import ./triangle { Divisions, Zoom }

test water_for {
  Batch { size: 100, scale: :tenth }, 80          => 80
  Batch { size: 100, scale: :tenth }, 0           => 0
  Batch { size: 25, scale: :one }, 50             => 13
  Batch { size: 25, scale: :one }, 49             => 12
  Batch { size: 25, scale: :five }, 10            => 5
  Batch { size: 25, scale: :five }, 9             => 0
  Batch { size: 100_000, scale: :hundredth }, 200 => 200_000
}

fn pour(divisions: Divisions, number: Int, wet: Grams, scale: Scale) -> Sheet {
  triangle = Triangle.full(divisions)
  cup_sheet(triangle, TileId { round: 0, cell: triangle.cells()[number - 1] }, wet, scale)
}

fn weights(sheet: Sheet) -> List<Grams> { sheet.lines.map(line => line.weight) }

test "a cup is divided among the corners, and ties go to Top and then Left" {
  expect weights(pour(5, 5, 180, :tenth)) == [108, 36, 36]
  expect weights(pour(8, 2, 100, :one)) == [88, 12, 0]
  expect weights(pour(8, 5, 100, :one)) == [75, 13, 12]
  expect weights(pour(6, 5, 38, :one)) == [26, 6, 6]
}

test "a share that rounds to nothing is marked, and a corner with none isn't used" {
  expect pour(10, 2, 10, :five).lines.map(line => (line.weight, line.is_used, line.is_rough))
    == [(10, true, true), (0, true, true), (0, false, false)]
}

fn first_round(
  divisions: Divisions,
  cup: Batch,
  water: WaterPercent,
  spare: SparePercent,
) -> Pouring {
  Pouring.of(shelf_of(untidy_bases), Notebook(untidy_bases, divisions), 0, cup, water, spare)
}

test "the batches are the fewest whole cups that cover the rounded portions" {
  exact = first_round(5, Batch { size: 100, scale: :tenth }, 0, 0)
  expect exact.batch_dry == 700 and exact.batches.all(batch => batch.left_over == 0)

  rounded = first_round(8, Batch { size: 100, scale: :one }, 0, 0)
  expect rounded.batches.map(batch => batch.poured) == [1510, 1500, 1490]
  expect rounded.batch_dry == 1600
}

test "a batch's water is its cups' water, and isn't rounded afresh" {
  pouring = first_round(6, Batch { size: 25, scale: :one }, 50, 10)
  expect (pouring.cup_water, pouring.batch_dry, pouring.batch_water) == (13, 275, 143)
  expect pouring.batches.map(batch => (batch.sheet.label, batch.left_over))
    == [("1-Top", 61), ("1-Left", 64), ("1-Right", 65)]
}

test "a batch may weigh just 100000 g with its water" {
  expect first_round(5, Batch { size: 6250, scale: :hundredth }, 100, 10).batch_dry == 50_000
  expect first_round(5, Batch { size: 6250.01, scale: :hundredth }, 100, 10) fails TooHeavy {
    weight: 100_000.16,
  }

  expect first_round(10, Batch { size: 100_000, scale: :hundredth }, 200, 100) fails TooHeavy {
    weight: 13_200_000,
  }
}

// Tries every mix of the corners, until one is the tile's blend. Then each step that's left over
// goes to the corner that lost most by rounding down, or to the first of several.
fn model_steps(triangle: Triangle, id: TileId, wet_steps: Int) -> List<Int> {
  (parts, blend) = (triangle.divisions, triangle.blend_at(id.cell))
  [top, left, right] = triangle.corner_cells().map(cell => triangle.blend_at(cell))
    else panic("there are three corners")
  for t in 0..=parts {
    for l in 0..=parts - t {
      r = parts - t - l
      is_blend = Corner.all.all(
        it => t * top.parts_of(it) + l * left.parts_of(it) + r * right.parts_of(it)
          == parts * blend.parts_of(it)
      )
      if not is_blend { continue }

      shares = [t, l, r]
      var steps = shares.map(share => wet_steps * share / parts)
      neediest = [0, 1, 2].sorted_by(corner => -(wet_steps * shares[corner] % parts))
      for place in 0..wet_steps - steps.sum() { steps[neediest[place]] += 1 }
      return steps
    }
  }

  panic("every tile is a mix of the corners")
}

test "a finer round agrees with a plain model" (
  scale: Scale,
  extra_steps: u16,
  water: WaterPercent,
  spare: SparePercent,
  focus: u8,
  zoom: Zoom,
  divisions: Divisions,
) {
  var notebook = Notebook(untidy_bases, 6)
  _ = notebook.add_round(notebook.tiles_of(0)[focus % 28], zoom, divisions)
  step = scale.step
  dry_steps = 100.ceil_div(step.units) + Int(extra_steps) % 10_000
  cup = Batch { size: step * dry_steps, scale }

  var wet_steps = dry_steps
  while (wet_steps - dry_steps) * 100 + 50 <= dry_steps * water { wet_steps += 1 }
  cups = notebook.tiles_of(1).map(id => model_steps(notebook.rounds[1].triangle, id, wet_steps))
  poured = [0, 1, 2].map(corner => cups.sum(steps => steps[corner]))
  var count = 0
  while poured.any(steps => steps * (100 + spare) > count * wet_steps * 100) { count += 1 }

  batch_wet = step * (count * wet_steps)
  pouring = Pouring.of(shelf_of(untidy_bases), notebook, 1, cup, water, spare) catch refusal {
    expect refusal.weight == batch_wet and batch_wet > 100_000
    return
  }

  expect pouring.cups.map(weights) == cups.map(steps => steps.map(it => step * it))
  expect pouring.batch_dry == cup.size * count
  expect pouring.batch_dry + pouring.batch_water == batch_wet and batch_wet <= 100_000
  expect pouring.batches.map(batch => (batch.poured, batch.left_over))
    == poured.map(steps => (step * steps, batch_wet - step * steps))
}
