.clash {
  display: grid;
  grid-template-columns: minmax(0, 1fr);
  gap: 0.5rem;
  border-top: 4px solid var(--destructive);
  overflow-wrap: anywhere;
}

.clash > * { margin-block: 0; }
h2 { font-size: 1.05rem; }
button { justify-self: end; }
