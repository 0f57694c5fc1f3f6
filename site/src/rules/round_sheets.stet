// A round's sheets, for either way of mixing it. The Weigh step and a bucket both go by these.
import ./mixing { Mixing }
import ./notebook { Notebook, TileId }
import ./pouring { Pouring }
import ./sheets { Sheet }
import ./weighing { Batch, Shelf }

// `cup` is the dry weight of each cup, and its scale. A dry cup's sheet isn't worked out until it's
// asked for, since a bucket needs only one.
pub type RoundSheets = dry(cup: Batch) | poured(cup: Batch, pouring: Pouring)

// This fails if the corner batches would be too heavy.
pub fn RoundSheets.of(
  shelf: Shelf,
  notebook: Notebook,
  round: Size,
  cup: Batch,
  mixing: Mixing,
) -> RoundSheets {
  require round < notebook.rounds.size

  match mixing.way {
    :each_cup_dry => :dry(cup)
    :corner_batches => {
      :poured(cup, Pouring.of(shelf, notebook, round, cup, mixing.water, mixing.spare))
    }
  }
}

// Returns the sheet of one of the round's tiles.
pub fn RoundSheets.sheet_for(self, shelf: Shelf, notebook: Notebook, id: TileId) -> Sheet {
  require notebook.has(id)

  match self {
    :dry(cup) => Sheet.of(shelf, id.label(), notebook.blend_at(id), cup)
    :poured(_, pouring) => {
      pouring.cups.first_where(it => it.label == id.label()) else panic("every tile has a cup")
    }
  }
}
