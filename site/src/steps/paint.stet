// The step in which a firing's results are painted on the tiles.
import ../board/board { Board }
import ../board/layout { Point }
import ../rules/notebook { Notebook, TileId }
import ../rules/tile { Brush }
import ../rules/triangle { Cell }
import ../store
import ./brushes { ColorBrushes, FinishBrushes }

// Each tile is saved as it's crossed, so a stroke that's cut short loses nothing.
data Stroke { pointer: Int, reports_pressure: Bool, reached: Point, has_painted: Bool = false }

pub view PaintStep(notebook: Notebook, round: Size) {
  var brush = Brush.color(notebook.target.color)
  var stroke: Stroke? = none

  fn begin_stroke(event: PointerEvent) {
    if event.button != 0 { return }

    // A second finger that brushes the screen mustn't take over the stroke.
    if @stroke is some(held) and held.pointer != event.id { return }
    reports_pressure = event.pressure > 0.0 and not event.touch
    @stroke = Stroke { pointer: event.id, reports_pressure, reached: point_of(event) }
    continue_stroke(event)
  }

  fn continue_stroke(event: PointerEvent) {
    held = copy (@stroke else return)
    if held.pointer != event.id { return }

    // A release can go unreported, as when a context menu opens.
    if held.reports_pressure and event.pressure == 0.0 {
      end_stroke(event)
      return
    }

    reached = point_of(event)
    cells = layout.cells_along(notebook.rounds[round].triangle, held.reached, reached)
    has_painted =
      paint(notebook, round, cells, @brush, joins_last: held.has_painted) or held.has_painted
    @stroke = Stroke { ..held, reached, has_painted }
  }

  fn end_stroke(event: PointerEvent) {
    if @stroke?.pointer == event.id { @stroke = none }
  }

  <div class="bench">
    <aside>
      <ColorBrushes brush={edit @brush} plate={notebook.target.color}/>
      <Progress notebook={notebook} round={round}/>
    </aside>
    <figure class="easel">
      // A tap paints as a stroke. The browser may aim its click at any tile under the fingertip.
      <Board
        round={notebook.rounds[round]}
        bases={notebook.bases}
        ignores_taps={true}
        style.touch-action="none"
        on.choose={_ = paint(notebook, round, [value], @brush)}
        on.pointerdown={begin_stroke(event)}
        on.pointermove={continue_stroke(event)}
        on.pointerup={end_stroke(event)}
        on.pointercancel={end_stroke(event)}
      />
      <figcaption>
        "Pick a color, a surface or a fault, then click or drag over the tiles."
      </figcaption>
    </figure>
    <aside><FinishBrushes brush={edit @brush} plate={notebook.target.color}/></aside>
  </div>
}

fn point_of(event: PointerEvent) -> Point {
  scale = layout.width / event.width
  Point { x: event.x * scale, y: event.y * scale }
}

fn paint(
  shown: Notebook,
  round: Size,
  cells: [Cell],
  brush: Brush,
  joins_last: Bool = false,
) -> Bool {
  store.change_round(shown, round, it => {
    for cell in cells { it.paint(TileId { round, cell }, brush) }
  }, joins_last: joins_last)
}

view Progress(notebook: Notebook, round: Size) {
  tiles = notebook.tiles_of(round).map(id => notebook.tile_at(id))
  done = tiles.count(tile => tile.is_recorded())

  <section class="panel">
    <h2 id="progress">"{done} of {tiles.size} tiles recorded"</h2>
    <progress aria-labelledby="progress" max={tiles.size} value={done}></progress>
    <p class="hint">
      "A tile needs both a color and a surface before it can count as a success, and has a ? while it lacks one. Leave it blank if it wasn't fired."
    </p>
  </section>
}
