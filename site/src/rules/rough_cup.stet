// Finds the weights that rounding moved too far on the way to a tile's cup.
import ./notebook { Notebook, TileId }
import ./pouring { Pouring, corner_names }
import ./round_sheets { RoundSheets }
import ./sheets { Sheet }
import ./weighing { Shelf }

// `portions` names the corner batches that were poured roughly.
pub data RoughLines { portions: List<Text> = [], materials: List<Text> = [] }

// This goes by the round's settings as they are now. If those give no sheets, nothing is marked.
pub fn rough_lines(shelf: Shelf, notebook: Notebook, id: TileId) -> RoughLines {
  require notebook.has(id)

  spec saved = notebook.rounds[id.round]
  claim if saved.mixing.way == :each_cup_dry {
    sheet = Sheet.of(shelf, id.label(), notebook.blend_at(id), saved.batch)
    result.portions.is_empty()
      and every name: Text { result.materials.has(name) == marks(sheet, name) }
  }

  claim if saved.mixing.way == :corner_batches {
    (water, spare) = (saved.mixing.water, saved.mixing.spare)
    if Pouring.of(shelf, notebook, id.round, saved.batch, water, spare) returns pouring {
      any cup in pouring.cups {
        cup.label == id.label() and are_marks_behind(result, cup, pouring)
      }
    }
  }

  round = notebook.rounds[id.round]
  sheets = RoundSheets.of(shelf, notebook, id.round, round.batch, round.mixing) catch _ {
    return RoughLines {}
  }

  cup = sheets.sheet_for(shelf, notebook, id)
  names = shelf.materials.map(material => material.name)
  match sheets {
    :dry(_) => RoughLines { materials: marked(names, [cup]) }
    :poured(_, pouring) => {
      prove every batch in pouring.batches { batch.sheet.lines.map(line => line.name) == names }
      poured_roughly(names, cup, pouring)
    }
  }
}

fn poured_roughly(names: [Text], cup: Sheet, pouring: Pouring) -> RoughLines {
  proved require cup.lines.size == 3 and pouring.batches.size == 3
  proved require every line in cup.lines { corner_names.has(line.name) }
  proved require every batch in pouring.batches {
    every line in batch.sheet.lines { names.has(line.name) }
  }

  claim are_marks_behind(result, cup, pouring)

  sources = [0, 1, 2].filter(corner => cup.lines[corner].weight > 0)
  RoughLines {
    portions: marked(corner_names, [cup]),
    materials: marked(names, sources.map(corner => pouring.batches[corner].sheet)),
  }
}

fn marked(names: [Text], sheets: [Sheet]) -> List<Text> {
  claim every name: Text {
    result.has(name) == (names.has(name) and any sheet in sheets { marks(sheet, name) })
  }

  names.filter(name => sheets.any(sheet => sheet.lines.any(it => it.is_rough and it.name == name)))
}

spec fn marks(sheet: Sheet, name: Text) -> Bool {
  any line in sheet.lines { line.is_rough and line.name == name }
}

// These are just the marks on the cup's own sheet, and on the batches that it takes anything from.
spec fn are_marks_behind(found: RoughLines, cup: Sheet, pouring: Pouring) -> Bool {
  cup.lines.size == 3 and pouring.batches.size == 3 and every name: Text {
    is_in_a_source = any corner in 0..3 {
      cup.lines[corner].weight > 0 and marks(pouring.batches[corner].sheet, name)
    }

    found.portions.has(name) == marks(cup, name) and found.materials.has(name) == is_in_a_source
  }
}
