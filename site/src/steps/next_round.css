.ranges { padding: 0; list-style: none; font-size: 0.88rem; }
.ranges li { display: flex; justify-content: space-between; gap: 1rem; margin: 0; padding-block: 0.2rem; }
.ranges li + li { border-top: 1px solid var(--border); }
.ranges span:first-child { color: var(--muted-foreground); overflow-wrap: anywhere; }
.ranges span:last-child { white-space: nowrap; }
