.months h2 { flex: 1; margin: 0; font-size: 1.3rem; }

.month {
  display: grid;
  grid-template-columns: minmax(0, 1fr);
  max-width: none;
  margin-block: 1rem 0;
  padding: 1px;
  gap: 1px;
  list-style: none;
}

li {
  display: grid;
  grid-template-columns: 6rem minmax(0, 1fr);
  align-content: start;
  align-items: start;
  gap: 0.25rem;
  max-width: none;
  margin: 0;
  padding: 0.3rem;
  background: var(--card);
  outline: 1px solid var(--border);
}

li.off { background: var(--well); }
.date { justify-content: space-between; font-weight: 600; }
.date :global(svg) { opacity: 0.45; }
li.off .date { color: var(--muted-foreground); }
li[aria-current] .date { background: var(--crane-yellow); color: var(--navy); }
.entries { display: grid; grid-template-columns: minmax(0, 1fr); gap: 0.25rem; }

.entry {
  display: flex;
  flex-wrap: wrap;
  align-items: center;
  justify-content: space-between;
  max-width: none;
  margin: 0;
  padding: 0.25rem 0.45rem;
  border: 1px solid transparent;
  border-radius: 6px;
  color: var(--foreground);
  font-size: 0.85rem;
  line-height: 1.3;
  overflow-wrap: anywhere;
  text-decoration: none;
}

.entry button { min-height: 1.5rem; font-size: inherit; }
.closed { border-color: var(--input); }
.busy { background: var(--warning-soft); }
.booked { background: var(--selected); }
.advised { border: 1px dashed var(--success); }
.clashing { border-color: var(--destructive); background: var(--destructive-soft); }
.clashing b { color: var(--destructive); }

@media (min-width: 56rem) {
  .month { grid-template-columns: repeat(7, minmax(0, 1fr)); }
  li { grid-column: var(--weekday); grid-template-columns: minmax(0, 1fr); min-height: 6rem; }
}
