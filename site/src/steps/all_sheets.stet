// Draws a round's sheets, with their warnings and totals.
import ../rules/bases { Bases }
import ../rules/blend { Corner }
import ../rules/notebook { Notebook }
import ../rules/pouring { Pouring, corner_names }
import ../rules/round_sheets { RoundSheets }
import ../rules/sheets { Sheet, alike_labels, totals }
import ../rules/weighing { Batch, Grams, Scale, Shelf }
import ./sheet_card { MarkedWeightsWarning, SheetCard }
import ./sheet_table { SheetTable }

pub view AllSheets(
  sheets: RoundSheets,
  shelf: Shelf,
  notebook: Notebook,
  round: Size,
  is_table: Bool,
) {
  live cups = notebook.tiles_of(round).map(id => sheets.sheet_for(shelf, notebook, id))

  match sheets {
    :dry(cup) => {
      <DrySheets
        bases={notebook.bases}
        round={round}
        shelf={shelf}
        cup={cup}
        cups={@cups}
        is_table={is_table}
      />
    }
    :poured(cup, pouring) => {
      <PouredSheets
        bases={notebook.bases}
        round={round}
        shelf={shelf}
        cup={cup}
        pouring={pouring}
        is_table={is_table}
      />
    }
  }
}

view DrySheets(bases: Bases, round: Size, shelf: Shelf, cup: Batch, cups: [Sheet], is_table: Bool) {
  live names = shelf.materials.map(material => material.name)

  <MarkedWeightsWarning sheets={cups}/>
  <AlikeTiles cups={cups}/>
  <section class="panel summary">
    <h2>"Round {round + 1}: {cups.size} cups of {cup.scale.show(cup.size)} g"</h2>
    <Needs bases={bases} amounts={totals(shelf, cups)} scale={cup.scale}/>
  </section>
  <Cups cups={cups} names={@names} heading="Material" scale={cup.scale} is_table={is_table}/>
}

view PouredSheets(
  bases: Bases,
  round: Size,
  shelf: Shelf,
  cup: Batch,
  pouring: Pouring,
  is_table: Bool,
) {
  live corners = pouring.batches.map(batch => batch.sheet)
  live has_water = pouring.batch_water > 0
  live water: List<(Text, Grams)> = if @has_water {
    [("Water", pouring.batch_water * 3)]
  } else {
    []
  }

  fn grams(weight: Grams) -> Text { "{cup.scale.show(weight)} g" }

  <MarkedWeightsWarning sheets={@corners + copy pouring.cups}/>
  <AlikeBatches corners={@corners}/>
  <AlikeTiles cups={pouring.cups}/>
  <section class="panel summary">
    <h2>"Round {round + 1}: {pouring.cups.size} cups of {grams(cup.size)}"</h2>
    <p class="method">
      "Mix three corner batches, each of {grams(pouring.batch_dry)} dry"
      if @has_water { " with {grams(pouring.batch_water)} of water" }
      ". Then pour {grams(cup.size + pouring.cup_water)} into each cup"
      if @has_water {
        ", which is {grams(cup.size)} dry with {grams(pouring.cup_water)} of water"
      }
      "."
    </p>
    if @has_water {
      <p class="stir">
        "Stir before each pour. Thin only the cups, since more water in one batch would change the blends."
      </p>
    }
    <Needs bases={bases} amounts={totals(shelf, @corners) + @water} scale={cup.scale}/>
  </section>
  <div class="sheets batches">
    for batch in pouring.batches key batch.sheet.label {
      <SheetCard sheet={batch.sheet} scale={cup.scale}>
        view footer() {
          if @has_water {
            <p class="water">"Then add "<b>{grams(pouring.batch_water)}</b>" of water."</p>
          }
          <p class="hint use">
            "The cups take {grams(batch.poured)}, and leave {grams(batch.left_over)}."
          </p>
        }
      </SheetCard>
    }
  </div>
  <Cups
    cups={pouring.cups}
    names={corner_names}
    heading="Batch"
    scale={cup.scale}
    is_table={is_table}
  />
}

view AlikeTiles(cups: [Sheet]) {
  alike = alike_labels(cups).size

  if alike > 0 {
    <p class="alert warning">"On this scale, {alike} tiles weigh out the same as another tile."</p>
  }
}

// Of three batches, all that match another match each other.
view AlikeBatches(corners: [Sheet]) {
  labels = alike_labels(corners)
  last = labels.last() else return

  <p class="alert warning">
    "{labels[..labels.size - 1].join(", ")} and {last} weigh out the same."
  </p>
}

view Needs(bases: Bases, amounts: [(Text, Grams)], scale: Scale) {
  <p class="hint">
    {Corner.all.map(it => "{it.letter} is {bases.name_of(it)}").join(", ")}
    ". What they share is weighed once. In all, you'll need:"
  </p>
  <ul class="totals">
    for i, (name, total) in amounts key i {
      <li>"{name} "<b>"{scale.show(total)} g"</b></li>
    }
  </ul>
}

// Every cup has a line for each of `names`, and `heading` says what those are.
view Cups(cups: [Sheet], names: [Text], heading: Str, scale: Scale, is_table: Bool) {
  if is_table {
    <SheetTable names={names} sheets={cups} scale={scale}/>
  } else {
    <div class="sheets">
      for sheet in cups {
        <SheetCard sheet={sheet} scale={scale} heading={heading}/>
      }
    </div>
  }
}
