aside { grid-area: herds; align-self: stretch; display: grid; grid-template-rows: max-content repeat(3, auto); gap: 0.55rem; }

#advice {
  min-height: 5.3rem;
  padding: 0.6rem 0.9rem;
  align-content: center;
  border-radius: 12px;
  background: #dceaf0;
  color: #12405e;
  font: italic 1rem / 1.35 var(--font-heading);
}

.herd {
  display: grid;
  grid-template-columns: clamp(2.8rem, 18dvh - 4.5rem, 6.5rem) 1fr auto;
  align-items: center;
  align-content: start;
  gap: 0.4rem 0.6rem;
  padding: 0.6rem 0.9rem;
  border: 1px solid var(--rule);
  border-radius: 12px;
  background: var(--paper);
}

canvas { width: 100%; padding: 0.2rem; border-radius: 10px; background: #e6dcae; }
h2 { color: var(--coat); font-size: 1.3rem; }
.ages { margin: 0; font-size: 0.8rem; }
.heads { color: var(--coat); font: 2.3rem var(--font-heading); }

.strength, .reports { grid-column: 1 / -1; font-size: clamp(0.8rem, 1.7dvh, 1rem); }
.strength { display: flex; align-items: center; gap: 0.5rem; }
.figure { min-width: 3.2rem; text-align: right; }

/* There's a bar for each adult, in the order in which they eat. */
.gauge { flex: 1; display: flex; gap: 2px; height: 1.4rem; }

.gauge span {
  --level: #5c9a48;
  flex: 1;
  border-radius: 2px;
  background: linear-gradient(to top, var(--level) var(--strength), #ece2c8 0);
}

.gauge .weak { --level: #d0722c; }

.reports span:first-child { display: block; margin-bottom: 0.15rem; font-weight: 600; }
.trouble { color: var(--trouble); }

@media (max-width: 60rem) {
  aside { grid-template: none / repeat(auto-fit, minmax(15rem, 1fr)); }
  #advice { grid-column: 1 / -1; min-height: 4rem; }
}
