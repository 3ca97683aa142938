.board { display: grid; min-height: 22rem; grid-template-columns: repeat(4, minmax(0, 1fr)); gap: 0.65rem }

.lane {
  display: flex;
  flex-direction: column;
  border-top: 4px solid var(--level);
  border-radius: var(--radius);
  background: var(--level-wash);

  & header { display: flex; flex-wrap: wrap; gap: 0 0.5rem; align-items: baseline; padding: 0.4rem 0.6rem 0.15rem }
  & h2 { margin: 0 0 0.1rem; color: var(--level-ink); font-size: 1.05rem }
  & small { color: var(--muted-foreground); font-size: 0.72rem }
  & :global(ul) { flex: 1; align-content: start; gap: 4px; margin: 0; padding: 0.3rem 0.4rem 0.4rem }
  /* Or the browser would scroll the page after a card that changes place. */
  & :global(li) { overflow-anchor: none }
  & :global(.sortable-row) { gap: 0; padding: 3px 0.5rem 3px 0.1rem; background: var(--panel) }
  & :global(.sortable-row:has(.selected)) { border-color: var(--primary-text); box-shadow: 0 0 0 1px var(--primary-text) }
}

.fixed {
  display: grid;
  list-style: none;

  & li { margin: 0; padding: 3px 0.6rem; border: 1px solid var(--rule); border-radius: var(--radius); background: var(--panel); cursor: pointer }
  & li:has(.selected) { border-color: var(--primary-text); box-shadow: 0 0 0 1px var(--primary-text) }
}

.town-card {
  position: relative;
  display: grid;
  flex: 1;
  grid-template: "name advice advice" auto "standing standing trend" auto / auto 1fr auto;
  align-items: center;
  padding-bottom: 4px;
  background: linear-gradient(var(--rule) 0 0) bottom / 100% 3px no-repeat;
  line-height: 1.3;

  & button { grid-area: name; justify-self: start; background: none; font-size: 0.9rem; font-weight: 700 }
  & .level-tag { grid-area: advice; justify-self: end }
  &.flooded .standing { color: var(--flood); font-weight: 700 }
  &.silent .standing { color: var(--foreground); font-style: italic }
  &.silent .fill { background: var(--hatch) }
}

.standing, .trend { color: var(--muted-foreground); font-size: 0.78rem; white-space: nowrap }
.standing { grid-area: standing }
.trend { grid-area: trend; justify-self: end }

.fill {
  position: absolute;
  bottom: 0;
  left: 0;
  height: 3px;
  border-radius: 2px;
  background: var(--water);
  transition: width 0.4s;
}

@media (width < 56rem) {
  .board { grid-template-columns: repeat(2, minmax(0, 1fr)); gap: 0.4rem }
  .lane { min-height: 8rem }
}

@media (width < 32rem) {
  .town-card { grid-template: "name" auto "standing" auto "advice" auto / 1fr; justify-items: start }
  .town-card .level-tag { justify-self: start }
  .standing { white-space: normal }
  .trend { display: none }
}
