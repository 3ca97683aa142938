/* Each header sets the clock's spacing and its least width. */
.clock {
  display: grid;
  grid-template-columns: 1fr auto;
  align-items: baseline;

  & strong { font-size: 1.3rem; line-height: 1.2 }
  & span { font-size: 0.85rem }
  & :global(:is(progress, input)) { grid-column: 1 / -1; width: 100% }
}

@media (width < 56rem) {
  .clock strong { font-size: 1.1rem }
}
