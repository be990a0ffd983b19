.year { display: flex; flex-wrap: wrap; align-items: center; gap: 0.5rem; }
#date { width: 12.5rem; font: 1.1rem var(--font-heading); white-space: nowrap; }

.strip {
  position: relative;
  container-type: inline-size;
  flex: 1 1 21rem;
  display: grid;
  grid-template-columns: repeat(24, minmax(0, 1fr));
  font-size: 0.7rem;
  line-height: 1.1rem;
  text-align: center;
}

.month { grid-row: 1; border-left: 1px solid var(--rule); }
.season { grid-row: 2; border-radius: 1rem; background: var(--coat); color: white; white-space: nowrap; overflow: hidden; }
.season.dry { background: #e8cd8a; color: var(--ink); }

@container (max-width: 36rem) {
  .calves { display: none; }
}

.today {
  position: absolute;
  top: -7px;
  translate: -50% 0;
  border: 6px solid transparent;
  border-top: 9px solid var(--water);
  transition: left 0.4s;
}
