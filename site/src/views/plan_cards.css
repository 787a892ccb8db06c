.plan-card {
  display: grid;
  grid-template-columns: minmax(0, 1fr);
  gap: 0.9rem;
  border-top: 4px solid var(--advice);
  scroll-margin-top: 5rem;
}

header, footer { display: flex; flex-wrap: wrap; align-items: center; gap: 0.5rem 0.75rem; }
footer { justify-content: end; }
footer small { flex: 1 1 auto; }
.titles { flex: 1 1 11rem; }
h2 { margin: 0; font-size: 1.15rem; }
.why { margin: 0; }

.pin {
  display: grid;
  place-items: center;
  width: 2rem;
  height: 2rem;
  border-radius: 50%;
  background: var(--advice);
  color: var(--card);
  font-weight: 700;
}

.verdict {
  padding: 0.3rem 0.8rem;
  border-radius: 1rem;
  background: var(--advice-soft);
  color: var(--advice);
}

.options { display: grid; grid-auto-flow: column; grid-auto-columns: 1fr; gap: 0.6rem; }

.option {
  display: grid;
  align-content: start;
  padding: 0.65rem 0.85rem;
  border: 1px dashed var(--input);
  border-radius: var(--radius);
  color: var(--muted-foreground);
}

.option b { font-size: 1.45rem; font-variant-numeric: tabular-nums; }

.option.advised {
  border: 1px solid var(--advice);
  background: var(--advice-soft);
  color: var(--foreground);
}
.plan-card > * { margin-block: 0; }
