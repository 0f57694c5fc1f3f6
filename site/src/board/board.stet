// The drawing of one round's tiles.
import ../rules/bases { Bases }
import ../rules/blend { Corner }
import ../rules/notebook { Round }
import ../rules/tile { Tile }
import ../rules/triangle { Cell, Triangle }
import ../words
import ./layout
import ./tile_art { TileArt }

// `on.choose` hears a click on a tile, or Enter or Space. The arrow keys move among the tiles.
// `under` and `over` are drawn below and above them. With `ignores_taps`, a finger or a pen doesn't
// choose.
pub view Board(
  round: Round,
  bases: Bases,
  selected: Cell? = none,
  ignores_taps: Bool = false,
  under: view(),
  over: view(),
  on.choose: Cell,
  ...svg,
) {
  var last_focused = Cell { row: 0, column: 0 }
  live tab_stop = if round.triangle.has(@last_focused) { @last_focused.number() } else { 1 }

  fn press(cell: Cell, event: KeyEvent) {
    if event.key is "Enter" | " " {
      on.choose(cell)
    } else {
      next = layout.cell_after_key(round.triangle, cell, event.key) else return
      Window.focus("tile-{next.number()}")
    }

    event.prevent_default()
  }

  <svg
    class="board"
    viewBox="0 0 {layout.width} {layout.height}"
    role="group"
    aria-label="Test tiles"
    ...
  >
    under()
    for corner in Corner.all {
      <CornerLabel triangle={round.triangle} corner={corner} name={bases.name_of(corner)}/>
    }
    for cell in round.triangle.cells() key cell.number() {
      <BoardTile
        triangle={round.triangle}
        cell={cell}
        tile={round.tile_at(cell)}
        aria-current={selected == cell}
        tabindex={if cell.number() == @tab_stop { 0 } else { -1 }}
        on.focus={@last_focused = cell}
        on.click={if not (ignores_taps and (event.touch or event.pen)) { on.choose(cell) }}
        on.keydown={press(cell, event)}
      />
    }
    over()
  </svg>
}

view BoardTile(triangle: Triangle, cell: Cell, tile: Tile, ...g) {
  center = layout.center(triangle, cell)
  is_dark = tile.color is some(color) and color.to_oklab().0 < 0.6

  <g
    id="tile-{cell.number()}"
    class="tile"
    role="button"
    aria-label="Tile {cell.number()}: {words.results(tile)}"
    transform="translate({center.x} {center.y}) scale({layout.tile_scale(triangle)})"
    ...
  >
    <circle class="ring" r="52"/>
    <TileArt tile={tile}/>
    <text class.on-dark={is_dark} class.on-nothing={tile.is_blank()}>"{cell.number()}"</text>
    if not tile.is_blank() and not tile.is_recorded() { <QuestionMark/> }
  </g>
}

// Marks a tile that still lacks its color or its surface.
view QuestionMark() {
  <g class="unfinished" transform="translate(37 -37)">
    <circle r="16"/>
    <path d="M-5 -4a5 5 0 1 1 7 4.6q-2 1 -2 3M0 9h.1"/>
  </g>
}

view CornerLabel(triangle: Triangle, corner: Corner, name: Str) {
  cell = triangle.corner_cells()[Int(corner)]
  clearance = layout.pitch(triangle) * 0.58 + 18.0
  y = layout.center(triangle, cell).y + (if corner == :a { -clearance } else { clearance })
  x = if corner == :c { layout.width / 2.0 + 8.0 } else { 24.0 }
  width = if corner == :a { layout.width - 48.0 } else { layout.width / 2.0 - 32.0 }

  // Unlike a drawing's own text, this can cut a long name short.
  <foreignObject x={x} y={y - 20.0} width={width} height="40">
    <p class="corner" data-corner={corner.name}>
      <span class="letter">"{corner.letter} "</span>
      <span class="name">"{name} "</span>
      <span class="share">{words.percent(triangle.blend_at(cell).parts_of(corner))}</span>
    </p>
  </foreignObject>
}
