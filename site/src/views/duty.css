.duty {
  display: grid;
  gap: 0.65rem;
  max-width: 100rem;
  margin: auto;
  padding: 0.6rem 1rem 0.8rem;
}

.watching {
  display: grid;
  grid-template: clamp(20rem, 100dvh - 27.2rem, 36rem) / minmax(0, 11fr) minmax(0, 8fr);
  gap: 0.65rem;
}

.deciding { display: grid; grid-template-columns: minmax(0, 1fr) 14.5rem; gap: 0.65rem }
.map-frame { overflow: hidden }
