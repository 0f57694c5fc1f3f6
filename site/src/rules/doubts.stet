// Finds the tiles that speak against a blend, in whichever round they were fired.
import ./notebook { Notebook, TileId }
import ./triangle { Cell }

// Returns the tiles of other rounds on which this one's blend failed.
pub fn failed_twins(notebook: Notebook, id: TileId) -> List<TileId> {
  require notebook.has(id)
  claim every other: TileId {
    result.has(other) == (other != id and is_failure_of(notebook, id, other))
  }

  // No other tile of its own round has this blend.
  spec triangle = notebook.rounds[id.round].triangle
  prove every cell: Cell {
    if triangle.has(cell) { triangle.cell_of(triangle.blend_at(cell)) == cell }
  }

  notebook.twins_of(id).filter(twin => notebook.verdict_at(twin) == :failure)
}

// Returns the tiles that a bucket of this one's blend has to warn of, with itself first.
pub fn bucket_doubts(notebook: Notebook, id: TileId) -> List<TileId> {
  require notebook.has(id)
  claim result.has(id) == (notebook.verdict_at(id) != :success)
  claim every other: TileId {
    if other != id { result.has(other) == is_failure_of(notebook, id, other) }
  }

  // Nobody mixes a bucket unwarned of a blend that's untried, or that has ever gone wrong.
  claim if result.is_empty() {
    notebook.tile_at(id).is_recorded() and every other: TileId {
      if notebook.has(other) and notebook.blend_at(other) == notebook.blend_at(id) {
        tile = notebook.tile_at(other)
        tile.faults.is_empty()
          and (if tile.color is some(color) { notebook.target.accepts(color) })
          and (if tile.surface is some(surface) { notebook.target.surfaces.has(surface) })
      }
    }
  }

  var doubts = failed_twins(notebook, id)
  if notebook.verdict_at(id) != :success { doubts.insert(0, id) }
  doubts
}

// Whether `other` has the blend of `id`, and failed.
spec fn is_failure_of(notebook: Notebook, id: TileId, other: TileId) -> Bool {
  notebook.has(id)
    and notebook.has(other)
    and notebook.blend_at(other) == notebook.blend_at(id)
    and notebook.verdict_at(other) == :failure
}
