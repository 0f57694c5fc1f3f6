.page { max-width: 96rem; margin-inline: auto; padding: 0 clamp(0.75rem, 2vw, 1.5rem) 1rem; }

.top-bar { display: flex; align-items: center; gap: 0.25rem; padding-block: 0.75rem; }
.top-bar hgroup { flex: 1; min-width: 0; margin: 0 0.5rem; }
.top-bar h1 { font-size: clamp(1rem, 3.5vw, 1.4rem); line-height: 1.1; }
.top-bar p { margin: 0; overflow: hidden; text-overflow: ellipsis; white-space: nowrap; }

nav { display: flex; flex-wrap: wrap-reverse; align-items: center; justify-content: space-between; gap: 0.5rem 2rem; margin-bottom: 1rem; counter-reset: step; }
nav :global([role="tab"]) { font-size: 1rem; counter-increment: step; }
nav :global([role="tab"])::before { content: counter(step) / ""; font: italic 700 1.1rem var(--font-heading); color: var(--primary-text); }
