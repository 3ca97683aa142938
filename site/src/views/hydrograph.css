figure { display: grid; grid-template-rows: minmax(0, 1fr) auto; min-height: 0; margin: 0 }
svg { width: 100%; height: 100% }
text { fill: var(--muted-foreground); font-size: 11px; text-anchor: middle }
path { fill: none; stroke-linejoin: round }

.meters { text-anchor: end }
.grid { stroke: var(--rule); stroke-width: 0.6 }
.future { fill: var(--paper) }
.silence { fill: var(--muted-foreground); opacity: 0.2 }
.under { fill: var(--water); opacity: 0.16 }
.latest { fill: var(--water); stroke: var(--panel); stroke-width: 1.5 }

.heard { --line: var(--water); stroke-width: 2.6; stroke-linecap: round }
.estimate { --line: var(--foreground); stroke-width: 1.8; stroke-dasharray: 5 4 }
.upstream { --line: light-dark(#b07a2a, #dcae68); stroke-width: 1.3 }
.upstream[data-inflow="1"] { --line: light-dark(#b0508f, #e393c8) }
.real { --line: light-dark(#1f9d8080, #5fe0c080); stroke-width: 6; stroke-linecap: round }
.heard, .estimate, .upstream, .real { stroke: var(--line) }
circle:is(.heard, .upstream) { fill: var(--line) }

.flood-line {
  & path { stroke: var(--destructive); stroke-width: 1.2 }
  & text { fill: var(--destructive); text-anchor: start }
}

figcaption {
  display: flex;
  flex-wrap: wrap;
  gap: 0 0.9rem;
  justify-content: center;
  margin: 0;
  color: var(--muted-foreground);
  font-size: 0.75rem;

  & span::before { content: ""; display: inline-block; width: 1rem; margin-right: 0.3rem; border-top: 2px solid var(--line); vertical-align: middle }
  & .real::before { border-top-width: 6px }
  & .estimate::before { border-top-style: dashed }
}

@media (width < 36rem) {
  text { font-size: 14px }
}
