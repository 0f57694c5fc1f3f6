.entries { display: grid; gap: 0.4rem; }
.entry { display: grid; grid-template-columns: minmax(0, 1fr) 6rem auto; gap: 0.4rem; }
.entry :global(input) { width: 100%; min-width: 0; }
