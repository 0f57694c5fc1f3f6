.rounds { display: flex; flex-wrap: wrap; gap: 0.4rem; }
button { display: flex; align-items: center; gap: 0.4rem; padding: 0.2rem 0.75rem 0.2rem 0.4rem; text-align: start; line-height: 1.2; }
b { display: block; }
svg { width: 2.4rem; height: 2.4rem; }
.whole { fill: color-mix(in srgb, var(--foreground) 14%, transparent); }
.part { fill: var(--primary-text); stroke: var(--primary-text); stroke-width: 30; stroke-linejoin: round; }
