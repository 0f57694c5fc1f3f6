// What's drawn under and over the tiles, to help choose among them.
import ../rules/notebook { Notebook }
import ../rules/tile { Quality }
import ../rules/triangle { Triangle }
import ./layout

// Shades the tiles that succeeded, and outlines those that have each wanted quality.
pub view Regions(notebook: Notebook, round: Size, outlined: [Quality]) {
  triangle = notebook.rounds[round].triangle

  <g aria-hidden="true">
    for cell in notebook.successes(round) key cell.number() {
      <path class="overlap" data-tile={cell.number()} d={layout.hexagon(triangle, cell)}/>
    }
    for quality in outlined {
      region = notebook.region(round, quality)
      inset = 0.24 - 0.09 * F64(Int(quality))
      <path
        class="outline"
        data-quality={quality.name}
        d={layout.outline(triangle, region, inset)}
      />
    }
  </g>
}

// Shows where a finer triangle's tiles would go. The mask keeps it off the tiles' numbers.
pub view NextTriangle(outer: Triangle, inner: Triangle) {
  <g class="next-triangle" aria-hidden="true">
    <mask id="between-tiles">
      <rect width={layout.width} height={layout.height} fill="white"/>
      for cell in outer.cells() key cell.number() {
        point = layout.center(outer, cell)
        <circle cx={point.x} cy={point.y} r={layout.pitch(outer) * 0.2} fill="black"/>
      }
    </mask>
    <g mask="url(#between-tiles)">
      <path class="frame" d={layout.frame(outer, inner)}/>
      for cell in inner.cells() key cell.number() {
        point = layout.locate(outer, inner.blend_at(cell))
        <circle class="dot" cx={point.x} cy={point.y} r="3.5"/>
      }
    </g>
  </g>
}
