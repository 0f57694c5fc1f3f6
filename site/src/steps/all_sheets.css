.summary .hint { overflow-wrap: anywhere; }
.totals { display: flex; flex-wrap: wrap; gap: 0.5rem 2rem; padding: 0; list-style: none; }
.totals li { margin: 0; font-size: 0.85rem; overflow-wrap: anywhere; }
.totals b { display: block; font-size: 1.1rem; }

.sheets { display: grid; grid-template-columns: repeat(auto-fill, minmax(18rem, 1fr)); gap: 0.75rem; }

.stir { font-weight: 600; }
.water { padding-top: 0.18rem; border-top: 1px solid var(--border); font-size: 0.9rem; }
.water b { white-space: nowrap; }

@media print {
  .water, .use { font-size: 8.6pt; }
  .water::before { content: "☐ "; }
  .sheets { grid-template-columns: repeat(3, 1fr); gap: 0.3rem; }
}
