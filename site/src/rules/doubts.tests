import ./bases { Bases }
import ./tile { Brush }

type Firing = unfired | half_painted | good | crazed

fn fire(edit notebook: Notebook, id: TileId, firing: Firing) {
  brushes: List<Brush> = match firing {
    :unfired => []
    :half_painted => [:surface(:satin)]
    :good => [:surface(:satin), :color(notebook.target.color)]
    :crazed => [:fault(:crazing)]
  }

  for brush in brushes { notebook.paint(id, brush) }
}

test "a bucket doubts its own tile unless that's good, and each other firing that failed" {
  var notebook = Notebook(Bases {}, 6)
  first = TileId { round: 0, cell: Cell { row: 4, column: 2 } }
  second = notebook.add_round(first, 2, 3)

  // The third round comes from another tile, and only happens to have this blend too.
  neighbor = TileId { round: 0, cell: Cell { row: 4, column: 1 } }
  _ = notebook.add_round(neighbor, 2, 8)
  third = notebook.tiles_of(2).first_where(it => notebook.blend_at(it) == notebook.blend_at(first))
  tiles = [first, second, third else panic("the third round covers the first tile")]

  firings = [each(Firing.all), each(Firing.all), each(Firing.all)]
  for i, id in tiles { fire(edit notebook, id, firings[i]) }
  fire(edit notebook, neighbor, :crazed)

  for i, id in tiles {
    others = [0, 1, 2].filter(j => j != i and firings[j] == :crazed).map(j => tiles[j])
    expect failed_twins(notebook, id) == others
    expect bucket_doubts(notebook, id) == (if firings[i] == :good { others } else { [id] + others })
  }
}
