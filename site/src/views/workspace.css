.watching {
  display: grid;
  grid-template: clamp(20rem, 100dvh - 27.2rem, 36rem) / minmax(0, 11fr) minmax(0, 8fr);
  gap: 0.65rem;
  margin-bottom: 0.65rem;
}

.deciding { display: grid; grid-template-columns: minmax(0, 1fr) clamp(14.5rem, 100vw - 63.5rem, 16.5rem); gap: 0.65rem }
.map-frame { overflow: hidden }

@media (width < 75rem) {
  .deciding { grid-template-columns: minmax(0, 1fr) }
}

@media (width < 56rem) {
  .watching { grid-template: none / minmax(0, 1fr) }
}
