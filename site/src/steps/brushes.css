.swatches { display: grid; grid-template-columns: repeat(7, minmax(0, 2.5rem)); gap: 0.5rem; }
.swatch { aspect-ratio: 1; min-height: 0; border-radius: 50%; border: 1px solid #8885; }
.swatch[aria-pressed="true"], .in-hand { box-shadow: 0 0 0 2px var(--card), 0 0 0 4px var(--foreground); }

.brushes { display: grid; grid-template-columns: repeat(4, 1fr); gap: 0.25rem; }
.brush { display: grid; grid-template-rows: 2.5rem auto; place-items: center; gap: 0.2rem; padding: 0.4rem 0; font-size: 0.78rem; }
