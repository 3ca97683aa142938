.debrief {
  display: grid;
  grid-template-columns: minmax(0, 1fr);
  gap: 1.6rem;
  max-width: 78rem;
  margin: auto;
  padding: 1.6rem clamp(0.8rem, 3vw, 1.5rem) 3rem;
}

header { display: grid; gap: 1rem }
h1 { margin: 0.1rem 0 0.3rem; outline: none; font-size: clamp(1.7rem, 4vw, 2.3rem); line-height: 1.15 }
h2 { font: 700 1.45rem var(--font-heading) }
p { margin: 0; color: var(--muted-foreground) }
section { display: grid; grid-template-columns: minmax(0, 1fr); gap: 0.6rem; align-content: start }

.headline { display: flex; flex-wrap: wrap; gap: 0 0.8rem; align-items: center }
.summary { color: var(--foreground); font-size: 1.1rem }
.ledger { gap: 0.4rem; padding: 1rem 1.2rem }
.ledger :global(:is(div, table, tr, th, td)) { background: none }
.ledger :global(.row-link) { color: var(--primary-text); text-decoration: underline }
.ledger :global(tr:has(.row-link):hover) { background: var(--paper) }
.ledger :global(tr:has(.row-link[aria-current])) { background: var(--selected) }

/* Behind a replay, the debrief keeps its place, but can't be scrolled, searched or glimpsed. */
.debrief:has(~ :global(.replay[open])) { visibility: hidden }
