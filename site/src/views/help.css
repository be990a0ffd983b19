.aim { margin-bottom: 1.2rem; font: italic 1.15rem / 1.4 var(--font-heading); }
.topics { display: grid; grid-template-columns: repeat(auto-fit, minmax(min(19rem, 100%), 1fr)); gap: 1.2rem 2rem; }
h3 { margin-bottom: 0.25rem; color: var(--water); font-size: 1.15rem; }
