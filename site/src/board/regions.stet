// Shades the tiles that succeeded, and outlines those that have each wanted quality.
import ../rules/notebook { Notebook }
import ../rules/tile { Quality }
import ./layout

pub view Regions(notebook: Notebook, round: Size, outlined: [Quality]) {
  triangle = notebook.rounds[round].triangle

  <g aria-hidden="true">
    for cell in notebook.successes(round) key cell.number() {
      <path class="overlap" data-tile={cell.number()} d={layout.hexagon(triangle, cell)}/>
    }
    for quality in outlined {
      region = notebook.region(round, quality)
      inset = 0.24 - 0.09 * F64(Int(quality))
      <path
        class="outline"
        data-quality={quality.name}
        d={layout.outline(triangle, region, inset)}
      />
    }
  </g>
}
