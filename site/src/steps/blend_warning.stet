// Says what speaks against the selected tile's blend.
import ../rules/notebook { Notebook, TileId }
import ../words

pub view BlendWarning(notebook: Notebook, selected: TileId, doubts: [TileId]) {
  if not doubts.is_empty() {
    <p class="alert warning blend-warning">
      {doubts.map(id => words.doubt(notebook, selected, id)).join(" ")}
    </p>
  }
}
