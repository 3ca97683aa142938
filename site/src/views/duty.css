.duty {
  display: grid;
  grid-template-columns: minmax(0, 1fr);
  max-width: 100rem;
  margin: auto;
  padding: 0 1rem 0.6rem;
}

@media (width < 56rem) {
  .duty { padding-inline: 0.6rem }
}
