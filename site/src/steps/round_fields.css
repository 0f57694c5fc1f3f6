.controls { display: flex; flex-wrap: wrap; align-items: end; justify-content: space-between; gap: 0.75rem; }
.mixing { display: flex; flex-wrap: wrap; align-items: end; gap: 0.75rem; }
.way { display: grid; gap: 0.3rem; }
