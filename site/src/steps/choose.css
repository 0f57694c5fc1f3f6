.legend { gap: 0.45rem; }
.legend label { display: flex; align-items: center; width: auto; padding-right: 0.6rem; }
.legend i { width: 2.5rem; margin-left: auto; border-top: 3px solid var(--quality); }
.legend [data-quality="surface"] i { border-top-width: 1.5px; }
.legend [data-quality="sound"] i { border-top-style: dotted; }
.legend b { min-width: 1.5rem; text-align: end; }
.all-three { display: flex; justify-content: space-between; padding: 0.35rem 0.6rem; border-radius: 8px; background: var(--promising); }

.panel > .picks { margin: 0 -0.4rem; padding: 0; list-style: none; }
.picks li { margin: 0; }
.picks button { display: flex; align-items: center; justify-content: start; gap: 0.6rem; width: 100%; padding: 0.35rem 0.5rem; text-align: start; }
.picks span { display: block; }

figcaption p { margin: 0; }
.blend { font-size: 1rem; color: var(--foreground); }
.blend b, .margin b { margin-right: 0.3rem; }
