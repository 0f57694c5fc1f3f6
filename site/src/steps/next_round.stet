// Plans a finer triangle around the selected tile.
import icons { Icon }
import ../place
import ../rules/blend { Corner }
import ../rules/doubts { failed_twins }
import ../rules/notebook { Notebook, TileId }
import ../rules/triangle { Divisions, Triangle, Zoom, ZoomRefusal, tile_count }
import ../store
import ../words
import ./blend_warning { BlendWarning }

pub data Grid { zoom: Zoom = 2, divisions: Divisions = 6 }

pub type Plan = ready(Triangle) | refused(ZoomRefusal)

// Starts from a grid that fits inside this triangle.
pub fn Grid.suiting(triangle: Triangle) -> Grid {
  Grid { divisions: if triangle.divisions > 4 { 6 } else { 3 } }
}

pub fn Grid.plan(self, notebook: Notebook, focus: TileId) -> Plan {
  triangle = notebook.rounds[focus.round].triangle
  (smaller, _) = triangle.zoom_in(focus.cell, @zoom, @divisions) catch why { return :refused(why) }
  :ready(smaller)
}

table explain(refusal: ZoomRefusal) -> Str {
  :not_smaller => "That triangle wouldn't be any smaller. Choose finer steps or fewer tiles."
  :too_fine    => "Those tiles would differ by less than 0.1%, which is as fine as the notebook goes."
}

pub view NextRound(notebook: Notebook, focus: TileId, edit grid: Grid) {
  plan = @grid.plan(notebook, focus)

  <section class="panel next-round">
    <h2>"Next firing, around {focus.label()}"</h2>
    <p class="hint">"The dots on the triangle are the new blends."</p>
    <div class="field-pair">
      <label>
        "Spacing"
        <select value={edit @grid.zoom}>
          for zoom in 2..=4 { <option value="{zoom}">"{zoom}× finer"</option> }
        </select>
      </label>
      <TileCountField label="Tiles" divisions={@grid.divisions} on.pick={@grid.divisions = value}/>
    </div>
    match plan {
      :ready(triangle) => <Ranges triangle={triangle} notebook={notebook}/>
      :refused(why) => <p class="danger" role="alert">{explain(why)}</p>
    }
    if notebook.verdict_at(focus) != :success {
      <p class="warning">"This tile isn't a known success, so this is a guess."</p>
    }
    <BlendWarning notebook={notebook} selected={focus} doubts={failed_twins(notebook, focus)}/>
    <button
      class="primary"
      disabled={plan is :refused(_)}
      on.click={lay_out(notebook, focus, @grid)}
    >
      <Icon name={icons.zoom_in}/>
      "Lay out round {notebook.rounds.size + 1}"
    </button>
  </section>
}

pub view TileCountField(label: Str, divisions: Divisions, on.pick: Divisions, ...select) {
  <label>
    {label}
    <select value={divisions} on.change={on.pick(value)} ...>
      for choice in 2..=10 {
        <option value="{choice}">"{tile_count(choice)} tiles"</option>
      }
    </select>
  </label>
}

// Shows the least and the most of each base that the new tiles would have.
view Ranges(triangle: Triangle, notebook: Notebook) {
  <ul class="pairs ranges">
    for corner in Corner.all {
      most = triangle.blend_at(triangle.corner_cells()[Int(corner)]).parts_of(corner)
      least = most - triangle.side()
      <li>
        <span>"{notebook.bases.name_of(corner)} "</span>
        <span>"{words.percent(least)} to {words.percent(most)}"</span>
      </li>
    }
    <li><span>"In steps of "</span><span>{words.percent(triangle.spacing)}</span></li>
  </ul>
}

fn lay_out(shown: Notebook, focus: TileId, grid: Grid) {
  is_added = store.change_round(shown, focus.round, it => {
    _ = it.add_round(focus, grid.zoom, grid.divisions) catch _ {
      panic("only a plan that's ready is offered")
    }
  })

  if not is_added { return }
  place.show_round(store.notebook.rounds.size - 1)
  place.show_step(:weigh)
}
