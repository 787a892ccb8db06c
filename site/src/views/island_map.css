.island {
  --land: light-dark(#f8efd9, #35382f);
  --shore: light-dark(#c9b88d, #66684f);
  margin: 0;
  overflow: hidden;
  border: 1px solid var(--border);
  border-radius: calc(var(--radius) * 1.4);
  background: var(--card);
}

svg {
  display: block;
  width: 100%;
  max-height: 58vh;
  background: linear-gradient(160deg, light-dark(#d3ebf3, #10293a), light-dark(#a9d5e6, #0b1c28));
}

polygon, path { stroke-linejoin: round; stroke-linecap: round; }
text { text-anchor: middle; }
.shallows { fill: none; stroke: light-dark(#ffffff59, #ffffff0d); stroke-width: 20; }
.land { fill: var(--land); stroke: var(--shore); stroke-width: 1.5; }
.hills { fill: none; stroke: var(--shore); stroke-width: 1.5; }
.landmark { fill: light-dark(#44545c, #a9b6bc); font-size: 14px; }

.site { fill: var(--advice); stroke: var(--card); stroke-width: 1.5; }
.surveyed .site { fill: var(--card); stroke: var(--muted-foreground); }
.halo { fill: var(--advice); opacity: 0.12; pointer-events: none; }
line { stroke: var(--advice); stroke-width: 1.5; }
.pin { cursor: pointer; }
.pin circle { fill: var(--advice); stroke: var(--card); stroke-width: 2; }
.pin:hover circle { stroke: var(--crane-yellow); }
.pin text { fill: var(--card); font-size: 17px; font-weight: 700; }

figcaption { display: flex; flex-wrap: wrap; gap: 0.2rem 1rem; margin: 0; padding: 0.6rem 1rem; }

figcaption span::before {
  content: "";
  display: inline-block;
  width: 0.65rem;
  height: 0.65rem;
  margin-inline-end: 0.35rem;
  border-radius: 50%;
  background: var(--advice);
}

figcaption .surveyed::before { border: 1.5px solid var(--muted-foreground); }
