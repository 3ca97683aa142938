.replay {
  --tape: light-dark(#d5e7ec, #17333c);
  inset: 0;
  width: 100%;
  max-width: none;
  height: 100%;
  max-height: none;
  margin: 0;
  padding: 0;
  border: 0;
  border-radius: 0;
  background: var(--paper);
}

.sheet {
  display: grid;
  grid-template-columns: minmax(0, 1fr);
  align-content: start;
  min-height: 100%;
  padding: 0 max(1rem, 50% - 49rem) 0.6rem;
}

header {
  position: sticky;
  top: 0;
  z-index: 3;
  display: grid;
  grid-template-columns: 1fr auto 1fr;
  gap: 0.4rem 1rem;
  align-items: center;
  margin-bottom: 0.4rem;
  padding: 0.3rem 0.8rem;
  border-radius: 0 0 var(--radius) var(--radius);
  background: var(--tape);

  & h1 { display: flex; gap: 0.4rem; align-items: center; color: var(--primary-text); font-size: 1.4rem; line-height: 1.1 }
  & p { margin: 0; color: var(--foreground); font-size: 0.8rem }
  & .controls { justify-content: end }
  & button:not(.primary) { background: var(--panel) }
}

.stepper { display: grid; grid-template-columns: auto 1fr auto; gap: 0.6rem; align-items: center }
.stepper :global(.clock) { gap: 0 1rem; min-width: 14rem }
.stepper input { height: 1.7rem; min-height: 0; margin: -0.25rem 0 }

@media (width < 68rem) {
  header { grid-template-columns: auto 1fr }
  .stepper { grid-area: 2 / 1 / 3 / -1 }
}

@media (width < 56rem) {
  .sheet { padding-inline: 0.6rem }
  .stepper :global(.clock) { min-width: 0 }
}

@media (width < 36rem) {
  header { grid-template-columns: minmax(0, 1fr); padding-inline: 0.5rem }
  header hgroup { display: flex; gap: 0.6rem; align-items: center; justify-content: space-between }
  header .controls { gap: 0.3rem }
  .controls button { flex: 1; padding-inline: 0.4rem }
  .stepper { grid-row: 3 }
}
