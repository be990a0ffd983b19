.stage {
  position: relative;
  container-type: inline-size;
  overflow: hidden;
  border-radius: 14px;
  box-shadow: 0 2px 12px rgb(70 45 10 / 0.25);
}

canvas { display: block; width: 100%; aspect-ratio: 3 / 2; }

/* The stage clips the canvas's own focus ring. */
.stage:has(canvas:focus-visible) { outline: 3px solid var(--water); outline-offset: 2px; }

.hint {
  position: absolute;
  top: 0.5rem;
  right: 0.5rem;
  padding: 0.1em 0.7em;
  border-radius: 1em;
  background: var(--water);
  color: white;
  pointer-events: none;
}

canvas:not(:focus-visible) + .hint { display: none; }

/* art/room.stet keeps the marks on the canvas clear of a pool's ring and its label, so it has the
   first five of these too. The ring's are measured from the pool's center, as is the label's drop.
   The middle of a bank can be as near as 5.4cqw, so the button stops well short of that. */
.pool {
  --ring-across: 3.5cqw;
  --ring-down: 2.2cqw;
  --label-drop: 1.3cqw;
  --label-font-size: 1.25cqw;
  --label-line-height: 1.5;
  --widest: max(8cqw, 24px);
  position: absolute;
  width: clamp(2 * var(--ring-across), 40px, var(--widest));
  height: clamp(2 * var(--ring-down), 32px, var(--widest));
  min-height: 0;
  padding: 0;
  translate: -50% -50%;
  border-radius: 50%;
  background: none;
  cursor: pointer;
}

/* On a phone the button is larger than its pool, and a ring that large would cross the forecast. */
.pool::before {
  content: "";
  position: absolute;
  inset: calc(50% - var(--ring-down)) calc(50% - var(--ring-across));
  border-radius: 50%;
}

.pool.advised::before { box-shadow: 0 0 0 2px white, 0 0 10px 3px #fff3b0; }

@media (prefers-reduced-motion: no-preference) {
  .pool.advised::before { animation: beckon 1.6s ease-in-out 4; }
}

@keyframes beckon {
  50% { box-shadow: 0 0 0 5px white, 0 0 20px 10px #fff3b0; }
}

.pool:hover::before { box-shadow: 0 0 0 2px white; }

.pool span {
  position: absolute;
  left: 50%;
  top: calc(50% + var(--label-drop));
  translate: -50% 0;
  padding: 0 0.55em;
  border-radius: 1em;
  background: rgb(255 250 240 / 0.88);
  color: var(--ink);
  font-size: max(var(--label-font-size), 8px);
  font-weight: 600;
  line-height: var(--label-line-height);
  white-space: nowrap;
}

.pool[aria-pressed="true"] span { background: var(--water); color: white; }

/* Here the labels and rings have stopped shrinking, and reach the middles of the pools' banks. */
@container (width < 640px) {
  .pool span { pointer-events: none; }
  .mapped .pool span { display: none; }
  .mapped .pool { outline-offset: -3px; }
  .mapped .pool.advised::before { box-shadow: 0 0 0 2px white; animation: none; }
}
