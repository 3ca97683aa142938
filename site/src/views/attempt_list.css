.attempts :global(:is(th, th *, td)) { white-space: normal }

@media (width >= 56rem) {
  .attempts :global(:is(th, td)) { padding-block: 0.3rem }
}
