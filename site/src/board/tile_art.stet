// Draws a test tile as a button of glazed clay, 100 units across and centered on the origin.
import ../rules/tile { Fault, Surface, Tile }

pub view TileArt(tile: Tile) {
  if tile.is_blank() {
    <circle class="unfired" r="48"/>
  } else {
    <circle class="shadow" cy="4" r="50"/>
    if tile.color is some(color) {
      <circle class="glaze" r="50" style.fill="{color}"/>
    } else {
      <circle class="bare" r="50"/>
    }
    if tile.surface is some(surface) { <Finish surface={surface}/> }
    for fault in Fault.all {
      if tile.faults.has(fault) { <FaultMarks fault={fault}/> }
    }
  }
}

// A tile by itself, for a button or a list.
pub view TileIcon(tile: Tile) {
  <svg class="tile-icon" viewBox="-56 -54 112 120" aria-hidden="true"><TileArt tile={tile}/></svg>
}

view Finish(surface: Surface) {
  <g data-surface={surface.name}>
    match surface {
      :gloss => {
        <circle r="50" fill="url(#pooling)"/>
        <path class="glint" d="M-36 -12A38 38 0 0 1 -15 -35M-3 -38h1"/>
      }
      :satin => <circle r="50" fill="url(#sheen)"/>
      :matte => <circle class="chalk" r="47"/>
      :dry => <circle r="50" fill="url(#grit)"/>
    }
  </g>
}

table marks(fault: Fault) -> Literal {
  :crazing   => "M-47 -14l20 -6 13 -14 -3 -12M-27 -20l-3 26 -16 10M-30 6l12 22 -8 14M-18 28l30 -2 6 20M12 26l18 -18 18 4M30 8l-4 -30 12 -10M26 -22l-20 -6 -20 -6M6 -28l4 -20"
  :pinholes  => "M-28 -20h.1M4 -33h.1M29 -17h.1M33 13h.1M12 32h.1M-16 31h.1M-35 8h.1"
  :crawling  => "M8 -42q14 -2 24 8t4 18 -12 -4 -14 -8 -2 -14M-42 8q8 -4 12 8t14 12 0 12 -20 -8 -6 -24"
  :blisters  => "M-30 22a8 8 0 1 0 -.1 .1M18 -28a9 9 0 1 0 0 -.1M10 32a7 7 0 1 0 0 -.1M30 8a5 5 0 1 0 0 -.1"
  :running   => "M-22 28v22M0 32v28M22 28v18"
  :shivering => "M22 -45l-6 18 14 2 4 12 14 -2a50 50 0 0 0 -26 -30M-44 24l16 -2 4 12 10 14a50 50 0 0 1 -30 -24"
}

// A pale line under each mark keeps it visible on a dark glaze.
view FaultMarks(fault: Fault) {
  <g class="fault" data-fault={fault.name}>
    <path class="halo" d={marks(fault)}/>
    <path d={marks(fault)}/>
  </g>
}

// Every tile refers to these, so the page draws them once.
pub view Finishes() {
  <svg class="finishes" aria-hidden="true">
    <defs>
      <radialGradient id="pooling" cx="0.42" cy="0.38" r="0.66">
        <stop offset="0.55" stop-color="#000" stop-opacity="0"/>
        <stop offset="1" stop-color="#000" stop-opacity="0.28"/>
      </radialGradient>
      <radialGradient id="sheen" cx="0.3" cy="0.24" r="0.36">
        <stop offset="0" stop-color="#fff" stop-opacity="0.6"/>
        <stop offset="1" stop-color="#fff" stop-opacity="0"/>
      </radialGradient>
      <pattern
        id="grit"
        width="13"
        height="11"
        patternUnits="userSpaceOnUse"
        patternTransform="rotate(25)"
      >
        <circle cx="3" cy="3" r="1.4" fill="#000" opacity="0.25"/>
        <circle cx="9" cy="8" r="1.4" fill="#fff" opacity="0.6"/>
      </pattern>
    </defs>
  </svg>
}
