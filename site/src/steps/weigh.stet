// The step that gives a weighing sheet for each of a round's tiles.
import icons { Icon }
import ../place
import ../questions { may_destroy }
import ../rules/blend { Corner }
import ../rules/notebook { Notebook }
import ../rules/sheets { Sheet, count_alike, totals }
import ../rules/weighing { Batch, BatchSize, Shelf }
import ../store
import ./paper_title { PaperTitle }
import ./sheet_card { BatchFields, BatchProblem, RoughWarning, SheetCard }
import ./sheet_table { SheetTable }

pub view WeighStep(notebook: Notebook, round: Size) {
  live shelf = Shelf.of(notebook.bases)

  if @shelf is some(stocked) {
    <Weighing notebook={notebook} round={round} shelf={stocked}/>
  } else {
    <section class="panel empty">
      <p>"Each of the three glazes needs a recipe before anything can be weighed."</p>
      <button on.click={place.show_step(:setup)}>"Enter the recipes"</button>
    </section>
  }
}

view Weighing(notebook: Notebook, round: Size, shelf: Shelf) {
  live saved = notebook.rounds[round].batch
  var size: BatchSize? = @saved.size
  var scale = @saved.scale
  var is_table = false

  // Undo, or another tab, can change the batch while these fields are showing.
  task follow_saved {
    restart on @saved

    (@size, @scale) = (@saved.size, @saved.scale)
  }

  // A batch isn't saved at each key, since "50.25" would leave 50.2 behind when it's refused.
  task save_on_leaving {
    loop {
      await Window.wait_for(["pagehide"])
      save()
    }
  }

  task hear_printing {
    loop {
      await Window.wait_for(["beforeprint"])
      mark_printed()
    }
  }

  // A page isn't told whether printing was canceled, so this is done as it begins.
  fn mark_printed() {
    if round == 0 and Batch.readable(@size, @scale) is not none { mark_weighed() }
  }

  fn print_sheets() {
    mark_printed()
    Window.print()
  }

  fn save() {
    batch = Batch.readable(@size, @scale) else return
    if batch == @saved { return }
    index = round
    store.change(it => it.set_batch(index, batch))
  }

  <div class="stack">
    <PaperTitle title={notebook.title}/>
    <div class="controls screen-only">
      <BatchFields size={edit @size} scale={edit @scale} on.settle={save()}/>
      if round == 0 { <WeighedBox is_weighed={notebook.is_weighed}/> }
      <div class="segmented" role="group" aria-label="Layout">
        <button aria-pressed={not @is_table} on.click={@is_table = false}>"Cards"</button>
        <button aria-pressed={@is_table} on.click={@is_table = true}>"Table"</button>
      </div>
      <button
        class="primary"
        disabled={Batch.readable(@size, @scale) is none}
        on.click={print_sheets()}
      >
        <Icon name={icons.printer}/>"Print sheets"
      </button>
    </div>
    if Batch.readable(@size, @scale) is some(batch) {
      <Sheets notebook={notebook} round={round} shelf={shelf} batch={batch} is_table={@is_table}/>
    } else {
      <BatchProblem size={@size} scale={@scale}/>
    }
  </div>
}

view WeighedBox(is_weighed: Bool) {
  <label class="weighed">
    <input
      type="checkbox"
      checked={is_weighed}
      on.change={if checked { mark_weighed() } else { ask_to_untick() }}
    />
    "These cups are weighed"
  </label>
}

fn mark_weighed() { store.change(it => it.set_weighed(true)) }

action ask_to_untick() {
  skip if running

  detail = "If you then change a recipe or the number of tiles, cups that are already weighed may no longer match their labels."
  if await may_destroy("Mark these cups as not weighed?", "Untick", detail: detail) {
    store.change(it => it.set_weighed(false))
  }
}

view Sheets(notebook: Notebook, round: Size, shelf: Shelf, batch: Batch, is_table: Bool) {
  live all_sheets =
    notebook.tiles_of(round).map(id => Sheet.of(shelf, id.label(), notebook.blend_at(id), batch))
  live alike = count_alike(@all_sheets)

  <RoughWarning sheets={@all_sheets}/>
  if @alike > 0 {
    <p class="alert warning">"On this scale, {@alike} tiles weigh out the same as another tile."</p>
  }
  <section class="panel summary">
    <h2>"Round {round + 1}: {@all_sheets.size} cups of {batch.scale.show(batch.size)} g"</h2>
    <p class="hint">
      {Corner.all.map(it => "{it.letter} is {notebook.bases.name_of(it)}").join(", ")}
      ". What they share is weighed once. In all, you'll need:"
    </p>
    <ul class="totals">
      for i, (name, total) in totals(shelf, @all_sheets) key i {
        <li>"{name} "<b>"{batch.scale.show(total)} g"</b></li>
      }
    </ul>
  </section>
  if is_table {
    <SheetTable shelf={shelf} sheets={@all_sheets} scale={batch.scale}/>
  } else {
    <div class="sheets">
      for sheet in @all_sheets { <SheetCard sheet={sheet} scale={batch.scale}/> }
    </div>
  }
}
