.cups { margin: 0; padding: 0; }
.cups :global(th) { vertical-align: bottom; }
.cups :global(th.numeric > span) { white-space: normal; overflow-wrap: anywhere; }
.cups :global(td) { white-space: nowrap; }

@media screen {
  .paper { display: none; }
  .cups { max-height: 75dvh; }
  .cups :global(:is(th, td)) { background-color: var(--card); }
  .cups :global(th) { padding-block: 0.35rem; }

  /* The headings stay in view, so a tall one would cover the weights. */
  .cups :global(th > span) { display: block; max-height: 6lh; overflow-y: auto; }
}

@media print {
  .paper > :not(:first-child) { margin-top: 1rem; break-inside: avoid; }
  .paper p { margin-bottom: 0; font-size: 9pt; overflow-wrap: anywhere; break-after: avoid; }
  .cups :global(table) { width: auto; }
  .cups :global(tr) { height: auto; break-inside: avoid; }
  .cups :global(:is(th, td)) { height: auto; padding: 2px 4px; background: none; font-size: 9pt; line-height: 1.25; }
  .cups :global(th) { width: var(--width); }
  .cups :global(th:first-child > span) { white-space: pre; font-weight: 700; color: var(--foreground); }

  /* Chromium repeats the headings on each page only if they take under a quarter of one. */
  .cups :global(th > span) { display: -webkit-box; -webkit-box-orient: vertical; -webkit-line-clamp: 14; overflow: hidden; }
}
