import ./triangle { Divisions }

test cup_water {
  Batch { size: 100, scale: :tenth }, 80          => 80
  Batch { size: 100, scale: :tenth }, 0           => 0
  Batch { size: 25, scale: :one }, 50             => 13
  Batch { size: 25, scale: :one }, 49             => 12
  Batch { size: 25, scale: :five }, 10            => 5
  Batch { size: 25, scale: :five }, 9             => 0
  Batch { size: 100_000, scale: :hundredth }, 200 => 200_000
}

fn pour(divisions: Divisions, number: Int, wet: Grams, scale: Scale) -> Sheet {
  triangle = Triangle.full(divisions)
  cup_sheet(triangle, TileId { round: 0, cell: triangle.cells()[number - 1] }, wet, scale)
}

fn weights(sheet: Sheet) -> List<Grams> { sheet.lines.map(line => line.weight) }

test "a cup is divided among the corners, and ties go to Top and then Left" {
  expect weights(pour(5, 5, 180, :tenth)) == [108, 36, 36]
  expect weights(pour(8, 2, 100, :one)) == [88, 12, 0]
  expect weights(pour(8, 5, 100, :one)) == [75, 13, 12]
  expect weights(pour(6, 5, 38, :one)) == [26, 6, 6]
}

test "a share that rounds to nothing is marked, and a corner with none isn't used" {
  expect pour(10, 2, 10, :five).lines.map(line => (line.weight, line.is_used, line.is_rough))
    == [(10, true, true), (0, true, true), (0, false, false)]
}
