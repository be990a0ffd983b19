canvas { display: block; width: 100%; aspect-ratio: 2 / 1; border-radius: 10px; }

.years { display: grid; grid-template-columns: auto minmax(0, 1fr) auto; align-items: center; gap: 0.5rem; }
.years > button { gap: 0.1rem; padding-inline: 0.4rem; }

.reckoning { display: grid; grid-template-columns: 2fr minmax(0, 3fr); align-items: center; gap: 0.8rem 1.5rem; margin-top: 0.8rem; }
#verdict { font: italic 1.1rem / 1.35 var(--font-heading); }
#verdict strong { display: block; font: 2.2rem var(--font-heading); }

@media (max-width: 42rem) {
  .reckoning { grid-template-columns: minmax(0, 1fr); }
}
