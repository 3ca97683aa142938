.briefing {
  display: grid;
  grid-template-columns: minmax(0, 1fr) 24.5rem;
  gap: 1.2rem;
  max-width: 78rem;
  margin: auto;
  padding: 2rem 1.5rem;
}

header, .steps { grid-column: 1 / -1 }
h1 { font-size: clamp(1.9rem, 5vw, 2.9rem); line-height: 1.1 }
header p { margin: 0.4rem 0 0; color: var(--muted-foreground); font-size: 1.1rem }

.preview {
  position: relative;
  display: grid;
  overflow: hidden;

  & h2 { position: absolute; top: 0.6rem; right: 4.5rem; font: italic 1.6rem var(--font-heading) }
  & p { margin: auto; padding: 3rem 1rem; color: var(--muted-foreground) }
}

form { display: grid; gap: 0.9rem; max-width: none; padding: 1.1rem }
form > .primary { justify-self: stretch; min-height: 2.8rem; font-size: 1.05rem }
.river { display: grid; grid-template-columns: 1fr auto; gap: 0.5rem; align-items: end }
.river input { width: 100% }
fieldset { display: grid; gap: 0.35rem; margin: 0; padding: 0; border: 0 }

.weather {
  padding: 0.4rem 0.7rem;
  border: 1px solid var(--rule);
  border-radius: var(--radius);
  cursor: pointer;

  &:has(:checked) { border-color: var(--primary-text); background: var(--selected) }
  & small { display: block }
}

.steps {
  display: grid;
  grid-template-columns: repeat(auto-fit, minmax(15rem, 1fr));
  gap: 1rem 2rem;
  margin: 0;
  padding: 0;
  color: var(--muted-foreground);
  list-style: none;

  & li { margin: 0; counter-increment: step }
  & h2 { color: var(--foreground); font: 700 1.25rem/1.6 var(--font-heading) }
  & h2::before { content: counter(step) ". "; color: var(--primary-text) }
}

@media (width < 56rem) {
  .briefing { grid-template-columns: minmax(0, 1fr); padding: 1.2rem 0.8rem }
  .preview h2 { top: 0.2rem; right: 2.2rem; font-size: 1.05rem }
}
