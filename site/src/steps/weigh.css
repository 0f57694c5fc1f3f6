.controls { display: flex; flex-wrap: wrap; align-items: end; justify-content: space-between; gap: 0.75rem; }
.weighed { width: auto; margin: 0; padding-block: 0.5rem; }
.segmented { margin-inline-start: auto; }

.summary .hint { overflow-wrap: anywhere; }
.totals { display: flex; flex-wrap: wrap; gap: 0.5rem 2rem; padding: 0; list-style: none; }
.totals li { margin: 0; font-size: 0.85rem; overflow-wrap: anywhere; }
.totals b { display: block; font-size: 1.1rem; }

.sheets { display: grid; grid-template-columns: repeat(auto-fill, minmax(18rem, 1fr)); gap: 0.75rem; }

@media print {
  .sheets { grid-template-columns: repeat(3, 1fr); gap: 0.3rem; }
}
