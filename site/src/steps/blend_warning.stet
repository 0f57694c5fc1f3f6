// Says what speaks against the selected tile's blend.
import ../rules/notebook { Notebook, TileId }
import ../rules/rough_cup { RoughLines }
import ../rules/sheets { rough_percent }
import ../words

pub view BlendWarning(notebook: Notebook, selected: TileId, doubts: [TileId]) {
  if not doubts.is_empty() {
    <p class="alert warning blend-warning">
      {doubts.map(id => words.doubt(notebook, selected, id)).join(" ")}
    </p>
  }
}

// Names what was rough in the tile's own cup, which a bucket's sheet wouldn't show.
pub view RoughCupWarning(id: TileId, rough: RoughLines) {
  names = rough.portions.map(corner => "the portion of {corner}") + rough.materials

  if not names.is_empty() {
    <p class="alert warning blend-warning">
      "Tile {id.label()} has a rough cup, so this bucket may not match it. Rounding moved these by more than {rough_percent}%: {names.join(", ")}."
    </p>
  }
}
