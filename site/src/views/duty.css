.duty {
  display: grid;
  gap: 0.65rem;
  max-width: 100rem;
  margin: auto;
  padding: 0.6rem 1rem 0.8rem;
}

.top-bar {
  display: grid;
  grid-template-columns: 1fr auto 1fr;
  gap: 0.5rem 1rem;
  align-items: center;

  & h1 { font-size: 1.4rem; line-height: 1.1 }
  & p { margin: 0; font-size: 0.8rem }
  & .controls { justify-content: end }
}

.clock {
  display: grid;
  grid-template-columns: 1fr auto;
  gap: 0.2rem 1.5rem;
  align-items: baseline;
  min-width: 16rem;

  & strong { font-size: 1.3rem; line-height: 1.2 }
  & span { color: var(--muted-foreground); font-size: 0.85rem }
  & progress { grid-column: 1 / -1; width: 100%; height: 5px }
}

.watching {
  display: grid;
  grid-template: clamp(20rem, 100dvh - 27.2rem, 36rem) / minmax(0, 11fr) minmax(0, 8fr);
  gap: 0.65rem;
}

.deciding { display: grid; grid-template-columns: minmax(0, 1fr) 14.5rem; gap: 0.65rem }
.map-frame { overflow: hidden }
