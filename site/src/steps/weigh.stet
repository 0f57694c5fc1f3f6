// The step that gives a weighing sheet for each of a round's tiles.
import icons { Icon }
import ../place
import ../questions { may_destroy }
import ../rules/mixing { Mixing, SparePercent, WaterPercent }
import ../rules/notebook { Notebook }
import ../rules/pouring { heaviest_batch }
import ../rules/round_sheets { RoundSheets }
import ../rules/weighing { Batch, BatchSize, Grams, Scale, Shelf }
import ../store
import ./all_sheets { AllSheets }
import ./mixing_fields { MixingFields, SettingProblems }
import ./paper_title { PaperTitle }
import ./sheet_card { BatchFields, BatchProblem }

// What the fields come to.
type Outcome = sheets(RoundSheets) | bad_batch | bad_setting | too_heavy(Grams)

pub view WeighStep(notebook: Notebook, round: Size) {
  live shelf = Shelf.of(notebook.bases)

  if @shelf is some(stocked) {
    <Weighing notebook={notebook} round={round} shelf={stocked}/>
  } else {
    <section class="panel empty">
      <p>"Each of the three glazes needs a recipe before anything can be weighed."</p>
      <button on.click={place.show_step(:setup)}>"Enter the recipes"</button>
    </section>
  }
}

view Weighing(notebook: Notebook, round: Size, shelf: Shelf) {
  live saved = notebook.rounds[round].batch
  var size: BatchSize? = @saved.size
  var scale = @saved.scale
  var is_table = false

  live saved_mixing = notebook.rounds[round].mixing
  var water: WaterPercent? = @saved_mixing.water
  var spare: SparePercent? = @saved_mixing.spare

  live outcome = work_out()
  live has_sheets = @outcome is :sheets(_)

  fn work_out() -> Outcome {
    cup = Batch.readable(@size, @scale) else return :bad_batch
    mixing = Mixing {
      way: @saved_mixing.way,
      water: @water else return :bad_setting,
      spare: @spare else return :bad_setting,
    }

    :sheets(RoundSheets.of(shelf, notebook, round, cup, mixing)) catch it { :too_heavy(it.weight) }
  }

  // Undo, or another tab, can change the batch while these fields are showing.
  task follow_saved {
    restart on @saved

    (@size, @scale) = (@saved.size, @saved.scale)
  }

  // A batch isn't saved at each key, since "50.25" would leave 50.2 behind when it's refused.
  task save_on_leaving {
    loop {
      await Window.wait_for(["pagehide"])
      save()
    }
  }

  task hear_printing {
    loop {
      await Window.wait_for(["beforeprint"])
      mark_printed()
    }
  }

  // A page isn't told whether printing was canceled, so this is done as it begins.
  fn mark_printed() {
    if round == 0 and @has_sheets { mark_weighed() }
  }

  fn print_sheets() {
    mark_printed()
    Window.print()
  }

  fn save() {
    batch = Batch.readable(@size, @scale) else return
    if batch == @saved { return }
    index = round
    store.change_round(notebook, index, it => it.set_batch(index, batch))
  }

  <div class="stack">
    <PaperTitle title={notebook.title}/>
    <div class="controls screen-only">
      <BatchFields size={edit @size} scale={edit @scale} on.settle={save()}/>
      if round == 0 { <WeighedBox is_weighed={notebook.is_weighed}/> }
      <div class="segmented" role="group" aria-label="Layout">
        <button aria-pressed={not @is_table} on.click={@is_table = false}>"Cards"</button>
        <button aria-pressed={@is_table} on.click={@is_table = true}>"Table"</button>
      </div>
      <button class="primary" disabled={not @has_sheets} on.click={print_sheets()}>
        <Icon name={icons.printer}/>"Print sheets"
      </button>
    </div>
    <MixingFields notebook={notebook} round={round} water={edit @water} spare={edit @spare}/>
    match @outcome {
      :sheets(sheets) => {
        <AllSheets
          sheets={sheets}
          shelf={shelf}
          notebook={notebook}
          round={round}
          is_table={@is_table}
        />
      }
      :bad_batch => <BatchProblem size={@size} scale={@scale}/>
      :bad_setting => <SettingProblems water={@water} spare={@spare}/>
      :too_heavy(weight) => {
        <p class="alert danger" role="alert">
          "Each corner batch would weigh {@scale.show(weight)} g with its water, and the most is {Scale.one.show(heaviest_batch)} g. Use smaller cups, or less water or spare."
        </p>
      }
    }
  </div>
}

view WeighedBox(is_weighed: Bool) {
  <label class="weighed">
    <input
      type="checkbox"
      checked={is_weighed}
      on.change={if checked { mark_weighed() } else { ask_to_untick() }}
    />
    "These cups are weighed"
  </label>
}

fn mark_weighed() { store.change(it => it.set_weighed(true)) }

action ask_to_untick() {
  skip if running

  detail = "If you then change a recipe or the number of tiles, cups that are already weighed may no longer match their labels."
  if await may_destroy("Mark these cups as not weighed?", "Untick", detail: detail) {
    store.change(it => it.set_weighed(false))
  }
}
