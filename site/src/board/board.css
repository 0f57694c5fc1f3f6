.board { display: block; width: min(100%, max(30rem, 100dvh - 11.5rem)); margin-inline: auto; user-select: none; }
.board text { dominant-baseline: central; text-anchor: middle; }

.tile text { font-size: 29px; font-weight: 600; fill: #211a12; }
.tile .on-dark { fill: #fff; }
.tile .on-nothing { fill: var(--muted-foreground); font-weight: 400; }
.unfinished circle { fill: var(--foreground); }
.unfinished path { fill: none; stroke: var(--paper); stroke-width: 3; stroke-linecap: round; }

.corner { display: flex; align-items: baseline; justify-content: center; gap: 0.25em; margin: 0; font: 18px/40px var(--font-heading); white-space: nowrap; }
.corner[data-corner="b"] { justify-content: start; }
.corner[data-corner="c"] { justify-content: end; }
.letter { font-weight: 700; color: var(--primary-text); }
.name { overflow: hidden; text-overflow: ellipsis; }
.share { font: 14px var(--font-sans); color: var(--muted-foreground); }

.tile { cursor: pointer; outline: none; }
.ring { fill: transparent; stroke-width: 8; }
.tile:hover .ring { stroke: color-mix(in srgb, var(--foreground) 25%, transparent); }
.tile:focus-visible .ring { stroke: var(--primary-text); stroke-dasharray: 12 6; }
.tile[aria-current="true"] .ring { stroke: var(--foreground); }

@media (width < 40rem) {
  .corner { font-size: 24px; }
  .share { font-size: 19px; }
}
