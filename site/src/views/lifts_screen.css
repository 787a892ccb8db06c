.days { display: flex; gap: 0.5rem; overflow-x: auto; }
h2 { margin: 0; font-size: 1.2rem; }

.day {
  display: grid;
  flex: none;
  justify-content: start;
  justify-items: start;
  gap: 0.2rem;
  padding: 0.7rem 0.9rem;
  border: 1px solid var(--border);
  border-radius: var(--radius);
  background: var(--card);
}

.day[aria-pressed=true] { border-color: var(--ring); background: var(--selected); }
.signature { margin-top: 4rem; border-top: 1px solid; }

@media screen {
  /* On paper, a table that runs onto another sheet outgrows its row of a grid, and covers the next. */
  .lift-days, .papers, .sheet, .costs { display: grid; grid-template-columns: minmax(0, 1fr); gap: 1rem; }
  .signature { display: none; }

  .sheet {
    --stripes: repeating-linear-gradient(-45deg, var(--crane-yellow) 0 12px, var(--navy) 12px 24px);
    padding-top: 1.75rem;
    background: var(--stripes) top / 100% 8px no-repeat var(--card);
  }
}

@media screen and (min-width: 64rem) {
  .lift-days { grid-template-columns: 14rem minmax(0, 1fr); align-items: start; }
  .days { flex-direction: column; }
}
