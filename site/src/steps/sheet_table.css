.panel :global(:is(th, td)) { background-color: var(--card); }

@media screen {
  .cups { max-height: 75dvh; }
}
