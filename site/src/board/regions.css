.overlap { fill: var(--promising); stroke: var(--promising); }
.outline { fill: none; stroke: var(--quality); stroke-width: 2.2; stroke-linecap: round; }
.outline[data-quality="sound"] { stroke-dasharray: 0.1 5; }
.outline[data-quality="surface"] { stroke-width: 1.4; }
