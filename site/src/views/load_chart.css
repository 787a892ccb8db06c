svg { display: block; width: 100%; }
.capacity { fill: var(--crane-yellow); fill-opacity: 0.3; stroke: var(--warning-mark); stroke-width: 1.5; }
line { stroke: var(--input); }
text { fill: var(--muted-foreground); font-size: 11px; }
circle { fill: var(--primary-text); stroke: var(--card); }
circle.beyond { fill: var(--card); stroke: var(--destructive); stroke-width: 2; }
