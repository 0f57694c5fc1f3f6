// A round's batch and way of mixing as they're typed, and the sheets that those come to.
import ../rules/mixing { Mixing, SparePercent, WaterPercent, Way }
import ../rules/notebook { Notebook }
import ../rules/pouring { heaviest_batch }
import ../rules/round_sheets { RoundSheets }
import ../rules/weighing { Batch, BatchSize, Grams, Scale, Shelf }
import ../store
import ./batch_fields { BatchFields, BatchProblem }

// What the fields come to.
type Outcome = sheets(RoundSheets) | bad_batch | bad_setting | too_heavy(Grams)

// `beside_batch` is told whether there are sheets. If there aren't, the reason is drawn in place of
// `with_sheets`.
pub view RoundFields(
  notebook: Notebook,
  round: Size,
  shelf: Shelf,
  beside_batch: view(Bool),
  with_sheets: view(RoundSheets),
) {
  live saved_batch = notebook.rounds[round].batch
  live saved_mixing = notebook.rounds[round].mixing

  // A field that can't be read holds none.
  var size: BatchSize? = @saved_batch.size
  var scale = @saved_batch.scale
  var water: WaterPercent? = @saved_mixing.water
  var spare: SparePercent? = @saved_mixing.spare

  live outcome = work_out()

  fn work_out() -> Outcome {
    cup = Batch.readable(@size, @scale) else return :bad_batch
    mixing = Mixing {
      way: @saved_mixing.way,
      water: @water else return :bad_setting,
      spare: @spare else return :bad_setting,
    }

    :sheets(RoundSheets.of(shelf, notebook, round, cup, mixing)) catch it { :too_heavy(it.weight) }
  }

  // Undo, or another tab, can change what's saved while these fields are showing. They follow it
  // one by one, so that saving one doesn't hide a mistake in another.
  task follow_batch {
    restart on @saved_batch

    (@size, @scale) = (@saved_batch.size, @saved_batch.scale)
  }

  // Changing the way drops a bad setting, so a hidden field never holds back the sheets.
  task follow_water {
    restart on @saved_mixing.way, @saved_mixing.water

    @water = @saved_mixing.water
  }

  task follow_spare {
    restart on @saved_mixing.way, @saved_mixing.spare

    @spare = @saved_mixing.spare
  }

  // A field isn't saved at each key, since "201" would leave 20 behind when it's refused.
  task save_on_leaving {
    loop {
      await Window.wait_for(["pagehide"])
      save_batch()
      save_settings()
    }
  }

  fn save_batch() {
    if Batch.readable(@size, @scale) is some(batch) and batch != @saved_batch {
      change_batch(notebook, round, batch)
    }
  }

  fn save_settings() {
    if @water is some(percent) and percent != @saved_mixing.water {
      change_mixing(notebook, round, it => it.water = percent)
    }

    if @spare is some(percent) and percent != @saved_mixing.spare {
      change_mixing(notebook, round, it => it.spare = percent)
    }
  }

  <div class="controls screen-only">
    <BatchFields size={edit @size} scale={edit @scale} on.settle={save_batch()}/>
    beside_batch(@outcome is :sheets(_))
  </div>
  <div class="mixing screen-only">
    <WayButtons
      chosen={@saved_mixing.way}
      on.pick={change_mixing(notebook, round, it => it.way = value)}
    />
    if @saved_mixing.way == :corner_batches {
      <form class="field-pair" on.change={save_settings()} on.submit={save_settings()}>
        <label>"Water, % of dry weight" <input inputmode="numeric" value={edit @water}/></label>
        <label>"Spare, %" <input inputmode="numeric" value={edit @spare}/></label>
      </form>
    }
  </div>
  match @outcome {
    :sheets(sheets) => with_sheets(sheets)
    :bad_batch => <BatchProblem size={@size} scale={@scale}/>
    :bad_setting => <SettingProblems water={@water} spare={@spare}/>
    :too_heavy(weight) => <TooHeavyProblem weight={weight} scale={@scale}/>
  }
}

fn change_batch(shown: Notebook, round: Size, batch: Batch) {
  store.change_round(shown, round, notebook => notebook.set_batch(round, batch))
}

// This starts from the newest notebook, so it keeps any other setting that another tab has saved.
fn change_mixing(shown: Notebook, round: Size, change: pure fn(edit Mixing)) {
  store.change_round(shown, round, notebook => {
    var changed = copy notebook.rounds[round].mixing
    change(edit changed)
    notebook.set_mixing(round, changed)
  })
}

view WayButtons(chosen: Way, on.pick: Way) {
  <div class="way" role="group" aria-labelledby="way">
    <span id="way">"Way of mixing"</span>
    <div class="segmented">
      for way in Way.all {
        <button aria-pressed={way == chosen} on.click={on.pick(way)}>{way.label}</button>
      }
    </div>
  </div>
}

view SettingProblems(water: WaterPercent?, spare: SparePercent?) {
  if water is none {
    <p class="alert danger" role="alert">"Enter the water as a whole number from 0 to 200%."</p>
  }
  if spare is none {
    <p class="alert danger" role="alert">"Enter the spare as a whole number from 0 to 100%."</p>
  }
}

view TooHeavyProblem(weight: Grams, scale: Scale) {
  <p class="alert danger" role="alert">
    "Each corner batch would weigh {scale.show(weight)} g with its water, and the most is {Scale.one.show(heaviest_batch)} g. Use smaller cups, or less water or spare."
  </p>
}
