figure { margin: 0; }
figcaption { margin-bottom: 0.4rem; color: var(--muted-foreground); font-size: 0.8rem; }
ol { display: flex; margin: 0; padding: 0; list-style: none; }
ol li { flex: 1; min-width: 0; margin: 0; font-size: 0.7rem; text-align: center; }

.track { position: relative; height: 3.75rem; margin-bottom: 0.2rem; }
.zero { position: absolute; inset-inline: 0; border-top: 1px solid var(--input); }

.bar {
  position: absolute;
  inset-inline: max(12%, 50% - 1.1rem);
  border-radius: 3px 3px 0 0;
  background: color-mix(in srgb, var(--crane-yellow) 65%, transparent);
}

.loss .bar { border-radius: 0 0 3px 3px; background: var(--input); opacity: 0.45; }
.best { font-weight: 700; }
.best .bar { background: var(--warning-mark); }

ul { display: grid; grid-template-columns: auto auto; gap: 0 1.25rem; margin: 0; padding: 0; list-style: none; }
ul li { margin: 0; font-size: 0.8rem; }
