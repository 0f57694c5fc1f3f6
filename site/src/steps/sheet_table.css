@media screen {
  .cups { max-height: 75dvh; border: 1px solid var(--border); border-radius: 14px; background: var(--card); }
}
