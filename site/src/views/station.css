.station {
  display: grid;
  grid-template-rows: auto minmax(0, 1fr) auto;
  gap: 0.35rem;
  padding: 0.6rem 0.8rem;
}

header { display: flex; flex-wrap: wrap; gap: 0.3rem; align-items: center; justify-content: space-between; min-height: 2.2rem }
h2 { font: 700 1.25rem var(--font-heading) }
h2 small { font: 0.85rem var(--font-sans) }

.segmented button { padding-inline: 0.5rem; font-size: 0.8rem }
.segmented [aria-pressed=true] { background: var(--level-wash); color: var(--level-ink); box-shadow: inset 0 0 0 1.5px var(--level) }

.advice {
  min-height: 3.1rem;
  margin: 0;
  padding-top: 0.4rem;
  border-top: 1px solid var(--rule);
  font-size: 0.88rem;
}
