.panel { --background: var(--card); }

@media screen {
  .cups { max-height: 75dvh; }
}
