.setup { display: grid; grid-template-columns: minmax(0, 1fr) 18rem; gap: 0.75rem; align-items: start; }
.glazes { display: grid; grid-template-columns: repeat(3, minmax(0, 1fr)); gap: 0.75rem; }
.overview { grid-column: 1 / -1; }
.base { grid-template-rows: auto 1fr auto; }
.letter { color: var(--primary-text); }

@media (width < 60rem) {
  .setup, .glazes { grid-template-columns: minmax(0, 1fr); }
}
