.job-card { display: grid; flex: 1; gap: 0.15rem; min-width: 0; overflow-wrap: anywhere; }
.job-card > * { margin-block: 0; }
.top { display: flex; align-items: center; justify-content: space-between; }
h3 { margin: 0; font-size: 1rem; }
p { margin: 0; font-size: 0.85rem; }
.badges { display: flex; flex-wrap: wrap; gap: 0.25rem; }
.job-card > .next { justify-self: start; margin-block: 0.4rem 0.3rem; }
