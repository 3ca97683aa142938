.legend {
  display: flex;
  flex-wrap: wrap;
  gap: 0.3rem 0.8rem;
  align-items: center;
  font-size: 0.8rem;

  & i { display: inline-block; width: 1rem; height: 0.8rem; margin-right: 0.3rem; background: var(--band); vertical-align: middle }
}

.timelines { overflow-x: auto }

.timeline {
  display: grid;
  grid-template-columns: 8.2rem minmax(52rem, 1fr);
  align-items: center;
  min-width: min-content;
  padding: 0.45rem 0.8rem 0.45rem 0;

  & + & { border-top: 1px solid var(--rule) }
  & h3 { position: sticky; left: 0; align-content: center; align-self: stretch; padding-left: 0.9rem; background: var(--panel); font: 700 1.1rem var(--font-heading) }
  & small { display: block; font: 0.75rem var(--font-sans) }
}

svg { width: 100% }
text { fill: var(--muted-foreground); font-size: 11px }
path { fill: none }

.grid { stroke: var(--rule) }
.under { fill: var(--water); opacity: 0.15 }
.water { stroke: var(--water); stroke-width: 2; stroke-linejoin: round }
.flood-line { stroke: var(--destructive); stroke-dasharray: 4 3 }
.flood { --band: color-mix(in srgb, var(--flood) 32%, transparent); fill: var(--band) }
.silence { --band: color-mix(in srgb, var(--muted-foreground) 20%, transparent); fill: var(--band) }

.ribbon {
  & [data-level] { fill: var(--level) }
  & [data-level=normal] { fill: var(--level-wash) }
  & .who { fill: var(--foreground); text-anchor: end }
  & .outcome, & .false-alarm { fill: light-dark(#fff, #200); font-weight: 700 }
  & .outcome { text-anchor: end }
  & .missed { fill: var(--destructive); stroke: var(--panel); stroke-width: 4; stroke-linejoin: round; paint-order: stroke }
  & .false-alarm { text-anchor: middle }
}

.hour {
  fill: transparent;
  outline: none;
  cursor: pointer;

  &:hover, &:focus-visible { fill: color-mix(in srgb, var(--foreground) 14%, transparent) }
  &:focus-visible { stroke: var(--ring); stroke-width: 2 }
}

.reversal {
  & path { stroke: var(--foreground) }
  & circle { fill: var(--foreground) }
  & text { fill: var(--panel); font-size: 10px; text-anchor: middle }
}

@media (width < 56rem) {
  .timeline { grid-template-columns: minmax(46rem, 1fr) }
  .timeline h3 { justify-self: start }
  .timeline small { display: inline; margin-left: 0.6rem }
}
