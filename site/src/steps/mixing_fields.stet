// Chooses how a round's cups are made, and saves that with the round.
import ../rules/mixing { Mixing, SparePercent, WaterPercent, Way }
import ../rules/notebook { Notebook }
import ../store

// `water` and `spare` are what's typed, or none if that isn't a setting.
pub view MixingFields(
  notebook: Notebook,
  round: Size,
  edit water: WaterPercent?,
  edit spare: SparePercent?,
) {
  live saved = notebook.rounds[round].mixing

  // Each field follows only its own setting, so saving one doesn't hide a mistake in the other.
  task follow_water {
    restart on @saved.way, @saved.water

    @water = @saved.water
  }

  task follow_spare {
    restart on @saved.way, @saved.spare

    @spare = @saved.spare
  }

  // A setting isn't saved at each key, since "201" would leave 20 behind when it's refused.
  task save_on_leaving {
    loop {
      await Window.wait_for(["pagehide"])
      save()
    }
  }

  fn save() {
    if @water is some(percent) and percent != @saved.water {
      change_mixing(notebook, round, it => it.water = percent)
    }

    if @spare is some(percent) and percent != @saved.spare {
      change_mixing(notebook, round, it => it.spare = percent)
    }
  }

  <div class="mixing screen-only">
    <div class="way" role="group" aria-labelledby="way">
      <span id="way">"Way of mixing"</span>
      <div class="segmented">
        for way in Way.all {
          <button
            aria-pressed={way == @saved.way}
            on.click={change_mixing(notebook, round, it => it.way = way)}
          >
            {way.label}
          </button>
        }
      </div>
    </div>
    if @saved.way == :corner_batches {
      <form class="field-pair" on.change={save()} on.submit={save()}>
        <label>"Water, % of dry weight" <input inputmode="numeric" value={edit @water}/></label>
        <label>"Spare, %" <input inputmode="numeric" value={edit @spare}/></label>
      </form>
    }
  </div>
}

// This starts from the newest notebook, so it keeps any other setting that another tab has saved.
fn change_mixing(shown: Notebook, round: Size, change: pure fn(edit Mixing)) {
  store.change_round(shown, round, notebook => {
    var changed = copy notebook.rounds[round].mixing
    change(edit changed)
    notebook.set_mixing(round, changed)
  })
}

pub view SettingProblems(water: WaterPercent?, spare: SparePercent?) {
  if water is none {
    <p class="alert danger" role="alert">"Enter the water as a whole number from 0 to 200%."</p>
  }
  if spare is none {
    <p class="alert danger" role="alert">"Enter the spare as a whole number from 0 to 100%."</p>
  }
}
