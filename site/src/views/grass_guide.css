.guide { grid-area: guide; display: grid; grid-template-columns: repeat(4, 1fr); gap: 0.5rem; }
.guide > * { min-height: 4.2rem; }
#pasture { align-content: center; }

strong, small { display: block; line-height: 1.3; }
strong::first-letter { text-transform: uppercase; }
small { color: var(--ink); font-size: 0.78rem; font-weight: 400; }

.grass {
  display: flex;
  align-items: center;
  justify-content: start;
  gap: 0.5rem;
  padding: 0.3rem 0.6rem;
  border: 1px solid var(--rule);
  border-radius: 12px;
  background: var(--paper);
  text-align: left;
  white-space: normal;
  cursor: pointer;
}

.grass:hover { border-color: var(--coat); }
.grass[aria-pressed="true"] { box-shadow: inset 0 0 0 2px var(--coat); }
svg { flex: none; width: 2rem; height: 2.5rem; }

@media (max-width: 42rem) {
  .guide { grid-template-columns: 1fr 1fr; }
}
