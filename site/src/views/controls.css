nav { display: flex; flex-wrap: wrap; }

.time { grid-area: time; display: grid; grid-template-columns: 1fr 1fr 1.35fr; gap: 0.4rem; align-self: center; }
.time button { min-height: 2.4rem; }
.time button:not(.primary) { background: var(--paper); border: 1px solid var(--rule); }
.time button:not(.primary):enabled:hover { border-color: var(--ink); }
