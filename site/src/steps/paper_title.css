.paper-title { margin: 0; font: 700 1.4rem var(--font-heading); overflow-wrap: anywhere; }

@media screen {
  .paper-title { display: none; }
}
