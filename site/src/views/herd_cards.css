aside { grid-area: herds; align-self: stretch; display: grid; grid-template-rows: max-content repeat(3, auto); gap: 0.55rem; }

#advice {
  min-height: 5.3rem;
  padding: 0.6rem 0.9rem;
  align-content: center;
  border-radius: 12px;
  background: #dceaf0;
  color: #12405e;
  font: italic 1rem / 1.35 var(--font-heading);
}

.herd {
  display: grid;
  grid-template-columns: clamp(2.8rem, 18dvh - 4.5rem, 6.5rem) 1fr auto;
  align-items: center;
  align-content: start;
  gap: 0.4rem 0.6rem;
  padding: 0.6rem 0.9rem;
  border: 1px solid var(--rule);
  border-radius: 12px;
  background: var(--paper);
}

canvas { width: 100%; padding: 0.2rem; border-radius: 10px; background: #e6dcae; }
h2 { color: var(--coat); font-size: 1.3rem; }
.ages { margin: 0; font-size: 0.8rem; }
.heads { color: var(--coat); font: 2.3rem var(--font-heading); }

.strength, .bands, .reports { grid-column: 1 / -1; font-size: clamp(0.8rem, 1.7dvh, 1rem); }
.strength { display: flex; align-items: center; gap: 0.5rem; }
.figure { min-width: 3.2rem; text-align: right; }

/* There's a bar for each adult, in the order in which they eat. */
.gauge { flex: 1; display: flex; gap: 2px; height: 1.4rem; }

.gauge span {
  --level: #5c9a48;
  flex: 1;
  border-radius: 2px;
  background: linear-gradient(to top, var(--level) var(--strength), #ece2c8 0);
}

.gauge .weak { --level: #d0722c; }

.herd:not(.banded) .reports span:first-child { display: block; margin-bottom: 0.15rem; font-weight: 600; }
.trouble { color: var(--trouble); }

/* A split family may have a hundred bars. */
.banded { container-type: inline-size; }
.banded .gauge { min-width: 0; gap: 1px; }
.gauge .letter { align-self: center; margin: 0 0.1rem 0 0.4rem; }
.gauge .letter:first-child { margin-left: 0; }

@container (max-width: 24rem) {
  .banded .strength { flex-wrap: wrap; justify-content: space-between; row-gap: 0.1rem; }
  .banded .gauge { order: 1; flex-basis: 100%; }
}

.bands { margin: 0; padding: 0; list-style: none; }
.bands li { margin: 0; padding-left: 1.3rem; }
.bands .letter { display: inline-block; margin: -0.1rem 0.4rem -0.1rem -1.3rem; vertical-align: 0.05rem; }
.bands span + span:last-child { white-space: nowrap; }

/* These match the badges on the plain. */
.letter {
  flex: none;
  width: 0.9rem;
  height: 0.9rem;
  border-radius: 50%;
  background: var(--coat);
  color: white;
  font-size: 0.65rem;
  line-height: 0.9rem;
  text-align: center;
}

.zebra .letter { background: white; color: var(--coat); box-shadow: inset 0 0 0 1px var(--coat); }

/* Once there are bands, the cards close up to make room for as many as nine lines. */
@media (min-width: 60.01rem) and (max-height: 75rem) {
  aside:has(.banded) { gap: 0.3rem; }
  aside:has(.banded) #advice { min-height: 3.1rem; padding: 0.25rem 0.7rem; font-size: 0.9rem; line-height: 1.2; }
  aside:has(.banded) .herd { grid-template-columns: max(1.5rem, 12dvh - 4rem) 1fr auto; align-content: space-evenly; gap: 0.1rem 0.5rem; padding: 0.2rem 0.7rem; }
  aside:has(.banded) canvas { padding: 0.1rem; border-radius: 6px; }
  aside:has(.banded) hgroup { display: flex; flex-flow: row wrap; align-items: baseline; gap: 0 0.6rem; }
  aside:has(.banded) h2 { line-height: 1; }
  aside:has(.banded) .heads { font-size: 1.5rem; line-height: 1; }
  aside:has(.banded) .gauge { height: 1rem; }
  aside:has(.banded) :is(.strength, .bands, .reports) { font-size: clamp(0.78rem, 1.5dvh, 1rem); line-height: 1.2; }
}

@media (max-width: 60rem) {
  aside { grid-template: none / repeat(auto-fit, minmax(15rem, 1fr)); }
  #advice { grid-column: 1 / -1; min-height: 4rem; }
}
