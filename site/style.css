@import "stet/look";

@palette { color: #9a4a26; gray: warm }

:root {
  --font-heading: "Iowan Old Style", "Palatino Linotype", Palatino, Charter, Georgia, serif;
  --radius: 10px;
  --paper: light-dark(#f5f0e8, #191614);
  --clay: #dccbb4;
  --promising: light-dark(#fbe6a6, #6f5613);
}

[data-quality="color"] { --quality: light-dark(#c23a62, #f58bab); }
[data-quality="surface"] { --quality: light-dark(#2c5fc0, #8fb4ff); }
[data-quality="sound"] { --quality: light-dark(#7d7364, #a59b8c); }

html, body { background: var(--paper); }
dialog { text-align: start; }
dialog h2 { font-family: var(--font-heading); }
dialog p { overflow-wrap: anywhere; }

/* A bench has the triangle in the middle, and panels on either side. */
.bench { display: grid; grid-template-columns: 18rem minmax(0, 1fr) 21rem; gap: 1rem; align-items: start; }
.bench > aside { display: grid; grid-template-columns: minmax(0, 1fr); gap: 0.75rem; }
.bench > figure { margin: 0; }
.bench figcaption { max-width: 34rem; margin: 0 auto; text-align: center; font-size: 0.9rem; color: var(--muted-foreground); }

.panel { display: grid; grid-template-columns: minmax(0, 1fr); gap: 0.65rem; align-content: start; padding: 0.9rem 1rem; border: 1px solid var(--border); border-radius: 14px; background: var(--card); }
.panel > * { margin: 0; }
.panel h2 { font: 700 1.25rem var(--font-heading); }
.panel h3 { font: 600 0.8rem var(--font-sans); color: var(--muted-foreground); }
.hint { font-size: 0.82rem; line-height: 1.4; color: var(--muted-foreground); }

.option { border: 1px solid transparent; border-radius: var(--radius); }
.option:hover { background: var(--muted); }
.option[aria-pressed="true"] { border-color: var(--primary-text); background: color-mix(in srgb, var(--primary) 9%, var(--card)); }

/* A list of names, each with a figure at the right. */
.pairs { padding: 0; list-style: none; font-size: 0.88rem; }
.pairs li { display: flex; justify-content: space-between; gap: 1rem; margin: 0; padding-block: 0.2rem; }
.pairs li + li { border-top: 1px solid var(--border); }
.pairs span:first-child { color: var(--muted-foreground); overflow-wrap: anywhere; }
.pairs span:last-child { white-space: nowrap; }

.field-pair { display: grid; grid-template-columns: 1fr 1fr; gap: 0.75rem; margin: 0; }
.field-pair :is(label, input, select) { width: 100%; min-width: 0; margin: 0; }
.color-field { display: flex; align-items: center; gap: 0.75rem; }

@media (width < 70rem) {
  .bench { grid-template-columns: repeat(auto-fit, minmax(min(100%, 22rem), 1fr)); }
  .bench > figure { grid-column: 1 / -1; order: -1; }
  .last-on-phone { order: 1; }
}

@media print {
  html, body { background: none; }
  .screen-only { display: none !important; }

  /* A bucket's dialog only covers the bench, which would still take up paper behind it. */
  .bench:has(dialog) :is(aside, .board, figcaption > :not(dialog)) { display: none; }
}
