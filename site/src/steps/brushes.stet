// The colors, surfaces and faults to paint with.
import colors { Color }
import icons { Icon }
import ../board/tile_art { TileIcon }
import ../rules/swatches { Swatch, glaze_colors, shades_of }
import ../rules/tile { Brush, Fault, Surface, Tile }

pub view ColorBrushes(edit brush: Brush, plate: Color) {
  var mixed = colors.rgb(0xb8, 0x9b, 0x7a)

  <section class="panel">
    <h2>"Color"</h2>
    <Swatches title="Close to the plate" swatches={shades_of(plate)} brush={edit @brush}/>
    <Swatches title="Glaze colors" swatches={glaze_colors} brush={edit @brush}/>
    <label class="color-field">
      <input
        type="color"
        class.in-hand={@brush == :color(@mixed)}
        value={edit @mixed}
        on.click={@brush = :color(@mixed)}
        on.input={@brush = :color(@mixed)}
      />
      "Any other color"
    </label>
  </section>
}

view Swatches(title: Str, swatches: [Swatch], edit brush: Brush) {
  <h3>{title}</h3>
  <div class="swatches">
    for swatch in swatches key swatch.name {
      <button
        class="plain swatch"
        aria-label={swatch.name}
        data-tip={swatch.name}
        aria-pressed={@brush == :color(swatch.color)}
        style.background-color="{swatch.color}"
        on.click={@brush = :color(swatch.color)}
      ></button>
    }
  </div>
}

pub view FinishBrushes(edit brush: Brush, plate: Color) {
  <section class="panel">
    <h2>"Surface"</h2>
    <div class="brushes">
      for surface in Surface.all {
        <BrushButton choice={:surface(surface)} brush={edit @brush}>
          <TileIcon tile={Tile { color: plate, surface }}/>
          {surface.label}
        </BrushButton>
      }
    </div>
  </section>
  <section class="panel">
    <h2>"Faults"</h2>
    <div class="brushes">
      for fault in Fault.all {
        <BrushButton choice={:fault(fault)} brush={edit @brush}>
          <TileIcon tile={Tile { color: plate, faults: [fault] }}/>
          {fault.label}
        </BrushButton>
      }
      <BrushButton choice={:no_faults} brush={edit @brush}>
        <Icon name={icons.sparkles}/>"No faults"
      </BrushButton>
      <BrushButton choice={:eraser} brush={edit @brush}>
        <Icon name={icons.eraser}/>"Erase tile"
      </BrushButton>
    </div>
  </section>
}

view BrushButton(choice: Brush, edit brush: Brush, children: view()) {
  <button class="plain option brush" aria-pressed={@brush == choice} on.click={@brush = choice}>
    children()
  </button>
}
