.logbook { display: grid; grid-template-rows: auto minmax(0, 1fr); min-height: 12rem; contain: size }
h2 { padding: 0.5rem 0.7rem 0; font-size: 1.05rem }
[role=log] { overflow-y: auto; padding: 0.1rem 0.35rem 0.35rem }

p {
  display: grid;
  grid-template-columns: minmax(4.9em, auto) 1fr;
  gap: 0.5rem;
  margin: 0 0 2px;
  padding: 0.2rem 0.35rem;
  border-radius: 6px;
  color: var(--muted-foreground);
  font-size: 0.8rem;
  line-height: 1.35;
}

button { color: inherit; font-size: inherit; font-weight: 700; text-decoration: none }
button:hover { text-decoration: underline }

.fresh { background: var(--selected); color: var(--foreground) }
[data-event=flooded] { color: var(--destructive) }
.fresh[data-event=flooded] { background: var(--destructive-soft) }
