.board { display: grid; min-height: 22rem; grid-template-columns: repeat(4, minmax(0, 1fr)); gap: 0.65rem }

.column {
  display: flex;
  flex-direction: column;
  border-top: 4px solid var(--level);
  border-radius: var(--radius);
  background: var(--level-wash);

  & header { display: flex; flex-wrap: wrap; gap: 0 0.5rem; align-items: baseline; padding: 0.4rem 0.6rem 0.15rem }
  & h2 { margin: 0 0 0.1rem; color: var(--level-ink); font-size: 1.05rem }
  & small { color: var(--muted-foreground); font-size: 0.72rem }
  & ul { display: flex; flex: 1; flex-direction: column; gap: 4px; margin: 0; padding: 0.3rem 0.4rem 0.4rem; list-style: none }
  /* Or the browser would scroll the page after a card that changes place. */
  & li { margin: 0; border-radius: var(--radius); overflow-anchor: none }
  &:has(#landing) { outline: 2px solid var(--level) }
}

.movable, .fixed li {
  border: 1px solid var(--rule);
  border-radius: var(--radius);
  background: var(--panel);

  &:has(.selected) { border-color: var(--primary-text); box-shadow: 0 0 0 1px var(--primary-text) }
}

.cards { display: flex; flex: 1; flex-direction: column }
.fixed li { padding: 3px 0.6rem; cursor: pointer }

.movable {
  display: flex;
  align-items: center;
  padding: 3px 0.5rem 3px 0.1rem;
  cursor: grab;
  user-select: none;
  -webkit-user-select: none;
  -webkit-touch-callout: none;

  &.held { box-shadow: 0 6px 20px #0005 }
}

.vacant { height: var(--height) }
/* The pointer has to find the column through the card. */
.vacant .movable { position: fixed; top: var(--y); left: var(--x); z-index: 4; width: var(--width); pointer-events: none }
.board:has(.vacant) { cursor: grabbing }

.handle {
  display: grid;
  flex: none;
  place-items: center;
  width: 2rem;
  height: 2rem;
  border-radius: 6px;
  outline-offset: -2px;
  background: none;
  color: var(--muted-foreground);
  font-size: 1.2rem;
  cursor: grab;
  touch-action: none;

  &:hover, &[aria-pressed=true] { color: var(--foreground) }
}

#landing { outline: 2px dashed var(--level); outline-offset: -2px; scroll-margin-block: 9rem 2rem }
.gap { display: grid; place-items: center; height: 2.9rem; color: var(--level-ink); font-size: 0.9rem; font-weight: 700 }

.town-card {
  position: relative;
  display: grid;
  flex: 1;
  grid-template: "name advice advice" auto "standing standing trend" auto / auto 1fr auto;
  align-items: center;
  padding-bottom: 4px;
  background: linear-gradient(var(--rule) 0 0) bottom / 100% 3px no-repeat;
  line-height: 1.3;

  & button { grid-area: name; justify-self: start; background: none; font-size: 0.9rem; font-weight: 700 }
  & .level-tag { grid-area: advice; justify-self: end }
  &.flooded .standing { color: var(--flood); font-weight: 700 }
  &.silent .standing { color: var(--foreground); font-style: italic }
  &.silent .fill { background: var(--hatch) }
}

.standing, .trend { color: var(--muted-foreground); font-size: 0.78rem; white-space: nowrap }
.standing { grid-area: standing }
.trend { grid-area: trend; justify-self: end }

.fill {
  position: absolute;
  bottom: 0;
  left: 0;
  height: 3px;
  border-radius: 2px;
  background: var(--water);
  transition: width 0.4s;
}

/* High contrast has no washes or shadows, so outlines stand in for them. */
@media (forced-colors: active) {
  .column { outline: 1px solid }
  .column:has(#landing) { outline-width: 4px }
  :is(.movable, .fixed li):has(.selected) { outline: 3px solid Highlight; outline-offset: -1px }
}

@media (width < 56rem) {
  .board { grid-template-columns: repeat(2, minmax(0, 1fr)); gap: 0.4rem }
  .column { min-height: 8rem }
  /* With two rows of columns, a gap that took any room would push the lower row about. */
  .column .gap { height: 4px; margin-block: -4px; background: var(--level); font-size: 0 }
}

@media (width < 32rem) {
  .town-card { grid-template: "name" auto "standing" auto "advice" auto / 1fr; justify-items: start }
  .town-card .level-tag { justify-self: start }
  .standing { white-space: normal }
  .trend { display: none }
}
