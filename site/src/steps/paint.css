/* On a phone, the tiles stay in view while the brushes scroll beneath them. */
@media (width < 40rem) and (height > 40rem) {
  .easel { position: sticky; top: 0; z-index: 1; padding-bottom: 0.5rem; background: var(--paper); }

  /* They'd cover a brush that the keyboard has moved to. */
  .bench:has(aside :global(:focus-visible)) .easel { position: static; }
}
