.plan, aside, .suggestions { display: grid; grid-template-columns: minmax(0, 1fr); gap: 1.25rem; }

@media (min-width: 64rem) {
  .plan { grid-template-columns: repeat(2, minmax(0, 1fr)); gap: 1.5rem; align-items: start; }
  aside { position: sticky; top: 5rem; }
}

.order, .day-off { max-width: none; margin: 0; }

.figures { display: grid; grid-template-columns: repeat(3, auto); gap: 0.75rem; margin: 0; }
.figures div { display: grid; padding-inline-start: 0.75rem; border-inline-start: 3px solid var(--crane-yellow); }
dt { color: var(--muted-foreground); font-size: 0.85rem; }
dd { align-self: end; margin: 0; font-size: clamp(1.2rem, 2.4vw, 1.8rem); font-weight: 700; }
