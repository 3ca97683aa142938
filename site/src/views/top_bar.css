.top-bar {
  position: sticky;
  top: 0;
  z-index: 3;
  padding-block: 0.5rem;
  background: var(--paper);
  display: grid;
  grid-template-columns: 1fr auto 1fr;
  gap: 0.5rem 1rem;
  align-items: center;

  & h1 { font-size: 1.4rem; line-height: 1.1 }
  & p { margin: 0; font-size: 0.8rem }
}

.top-bar :global(.clock) { gap: 0.2rem 1.5rem; min-width: 16rem }
.top-bar :global(.clock span) { color: var(--muted-foreground) }
progress { height: 5px }

.running { justify-content: end }
.play { min-width: 5.6rem }

@media (width < 56rem) {
  .top-bar { grid-template-columns: 1fr auto; gap: 0.3rem }
  .top-bar h1 { font-size: 1.15rem }
  .top-bar :global(.clock) { grid-template-columns: auto; gap: 0; min-width: 0; text-align: right }
  .running { grid-column: 1 / -1 }
  .running .primary { flex: 1 }
}
