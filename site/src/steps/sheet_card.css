.sheet { gap: 0.25rem; break-inside: avoid; font-variant-numeric: tabular-nums; }
header { display: flex; flex-wrap: wrap; align-items: baseline; justify-content: space-between; gap: 0 0.5rem; }
header > * { margin: 0; }
ol { padding: 0; list-style: none; }

.line { display: grid; grid-template-columns: 1fr minmax(3.2rem, auto) 4.4rem; margin: 0; padding-block: 0.18rem; font-size: 0.9rem; }
.line > :first-child { overflow-wrap: anywhere; }
.line > :not(:first-child) { text-align: end; }
li.line { border-top: 1px solid var(--border); }
.heading { font-size: 0.75rem; }
.heading, .so-far { color: var(--muted-foreground); }
li:last-child .so-far { color: var(--foreground); text-decoration: underline double; }
.rough, .rough b { color: light-dark(#a3400a, #ffb27a); }

@media print {
  .sheet { padding: 0.5rem; border-color: #888; border-radius: 0; }
  .line { grid-template-columns: 1fr auto minmax(4.5em, auto); column-gap: 0.5em; padding-block: 0.1rem; font-size: 8.6pt; }
  li > :first-child::before { content: "☐ "; }
}
