.stages {
  display: grid;
  grid-template-columns: repeat(auto-fit, minmax(min(14rem, 100%), 1fr));
  gap: 1rem;
}

.stage {
  display: flex;
  flex-direction: column;
  gap: 0.6rem;
  padding: 0.75rem;
  border-top: 4px solid var(--stage-color);
  border-radius: var(--radius);
  background: var(--well);
}

.stage h2 { margin: 0; font-size: 1rem; }

[data-stage=surveyed] { --stage-color: var(--input); }
[data-stage=ready] { --stage-color: var(--crane-yellow); }
[data-stage=booked] { --stage-color: var(--chart-1); }
[data-stage=installed] { --stage-color: var(--success-mark); }

.stage :global(ul) { flex: 1; align-content: start; min-height: 3rem; }
.stage :global(li) { align-items: start; background: var(--card); }
input[type=search] { flex: none; width: 12rem; }
