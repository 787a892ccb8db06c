@import "stet/look";

@palette { color: #0f6288; gray: warm }

:root {
  --radius: 10px;
  --background: light-dark(#faf7f1, #14181b);
  --card: light-dark(#fff, #1c2226);
  --popover: light-dark(#fff, #222a2f);
  --well: light-dark(#f1ece1, #101417);
  --navy: #0d2c3d;
  --crane-yellow: #ffc233;
}

.shell > header {
  --muted-foreground: #c3d2da;
  --accent: #ffffff24;
  --secondary: #ffffff24;
  padding-inline: max(1rem, min(3.5vw, 3rem), 50% - 39rem);
  background: var(--navy);
}

main.flow { max-width: 84rem; }
h1 { font-size: 1.75rem; letter-spacing: -0.02em; }

.sample-notice {
  max-width: none;
  padding: 0.5rem 0.9rem;
  border-radius: var(--radius);
  background: var(--well);
}

.card-grid {
  display: grid;
  grid-template-columns: repeat(auto-fill, minmax(min(26rem, 100%), 1fr));
  gap: 1.25rem;
  align-items: start;
}

/* The cards' buttons are on the right, so toasts keep to the left, and clear of a phone's nav. */
.toasts { --toasts-inset: auto auto 5rem 1rem; }

/* A name or a note may have a word of any length, such as a link. */
.alert, .two-lines, hgroup { overflow-wrap: anywhere; }

/* Forms */
dialog.form-dialog { width: min(38rem, 100vw - 1.5rem); max-width: none; }
form footer .apart { margin-inline-end: auto; }

.field-pair {
  display: grid;
  grid-template-columns: repeat(auto-fill, minmax(min(13rem, 100%), 1fr));
  gap: 1rem;
  align-items: start;
}

fieldset.choices {
  display: grid;
  grid-template-columns: repeat(auto-fill, minmax(min(15rem, 100%), 1fr));
  gap: 0.4rem 1rem;
}

.table-entry .input { padding-inline-end: 0.7rem; }
.table-entry { display: grid; grid-template-columns: repeat(2, minmax(0, 1fr)) auto; gap: 0.5rem; }

/* Tables */
.two-lines { display: grid; padding-block: 0.3rem; line-height: 1.35; white-space: normal; }
.total { max-width: none; margin: 0; text-align: end; }

/* Each kind of advice has one colour, on its card and on the map. */
.tone-urgent { --advice: var(--destructive); --advice-soft: var(--destructive-soft); }
.tone-go { --advice: var(--success); --advice-soft: var(--success-soft); }
.tone-wait { --advice: var(--warning); --advice-soft: var(--warning-soft); }
.tone-booked { --advice: var(--primary-text); --advice-soft: var(--selected); }

@media print {
  .screen-only, .shell > header { display: none !important; }

  /* A lift's name and notes get the room that its figures leave. */
  .lifts { margin-block: 1rem; }
  .lifts th, .lifts .figure { white-space: nowrap; }
}
