.finishes { position: absolute; width: 0; height: 0; }
.tile-icon { width: var(--tile-size, 2.25rem); height: auto; flex: none; }

.unfired { fill: transparent; stroke: var(--muted-foreground); stroke-width: 1.5; stroke-dasharray: 5 6; }
.shadow { fill: #2b2015; opacity: 0.25; }
.bare { fill: var(--clay); stroke: #6d5c48; stroke-width: 1.5; stroke-dasharray: 5 6; }
.glaze { stroke: #0002; }
.glint { fill: none; stroke: #fff; stroke-width: 6; stroke-linecap: round; opacity: 0.85; }
.chalk { fill: none; stroke: #fff5; stroke-width: 6; }

.fault { --line: 2px; fill: none; stroke: #2c1d12; stroke-width: var(--line); stroke-linecap: round; stroke-linejoin: round; }
.halo { stroke: #fff8; stroke-width: calc(var(--line) + 3px); }
[data-fault="pinholes"], [data-fault="running"] { --line: 7px; }
[data-fault="crawling"] { fill: #b9825a; }
[data-fault="shivering"] { fill: #fffaf0; }
[data-fault="blisters"] { fill: #fff6; }
