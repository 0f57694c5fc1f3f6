// The plate that's being matched, and how close a tile has to come.
import colors { Color }
import ../rules/tile { Surface, Target }
import ../store

pub view PlatePanel(target: Target) {
  // A slider or a color picker sends many values in one drag, which make one step of Undo.
  var is_dragging = false

  fn drag_to(next: Target) {
    if store.change(it => it.target = copy next, joins_last: @is_dragging) { @is_dragging = true }
  }

  <section class="panel" on.change={@is_dragging = false} on.focusout={@is_dragging = false}>
    <h2>"The plate to match"</h2>
    <div class="plate-row">
      <Plate color={target.color}/>
      <label>
        "Plate color"
        <input
          type="color"
          value={target.color}
          on.input={drag_to(Target { ..target, color: value })}
        />
      </label>
    </div>
    <label>
      <span>"Color tolerance: " <b>"{target.tolerance}"</b></span>
      <input
        type="range"
        aria-label="Color tolerance"
        min="1"
        max="20"
        value={target.tolerance}
        on.input={drag_to(Target { ..target, tolerance: value })}
      />
      <small>"A gap of 2 barely shows, and 10 stands out."</small>
    </label>
    <fieldset class="surfaces">
      <legend>"Surfaces that will do"</legend>
      for surface in Surface.all {
        <label>
          <input
            type="checkbox"
            checked={target.surfaces.has(surface)}
            on.change={allow(surface, checked)}
          />
          {surface.label}
        </label>
      }
    </fieldset>
    if target.surfaces.is_empty() {
      <p class="danger" role="alert">"Tick a surface, or no tile can succeed."</p>
    }
  </section>
}

fn allow(surface: Surface, is_allowed: Bool) {
  store.change(it => {
    it.target.surfaces.retain(other => other != surface)
    if is_allowed { it.target.surfaces.push(surface) }
  })
}

view Plate(color: Color) {
  <div class="plate" style.background-color="{color}"></div>
}
