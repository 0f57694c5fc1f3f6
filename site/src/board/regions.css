.overlap { fill: var(--promising); stroke: var(--promising); }
.outline { fill: none; stroke: var(--quality); stroke-width: 2.2; stroke-linecap: round; }
.outline[data-quality="sound"] { stroke-dasharray: 0.1 5; }
.outline[data-quality="surface"] { stroke-width: 1.4; }

.next-triangle { pointer-events: none; }
.frame { fill: none; stroke: var(--foreground); stroke-width: 2; }
.dot { fill: var(--foreground); stroke: var(--paper); stroke-width: 1.2; }
