.controls { display: flex; flex-wrap: wrap; align-items: end; justify-content: space-between; gap: 0.75rem; }
.weighed { width: auto; margin: 0; padding-block: 0.5rem; }
.segmented { margin-inline-start: auto; }
