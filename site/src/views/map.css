.map {
  --halo: light-dark(#eef0dc, #1c2a26);
  display: block;
  width: 100%;
  height: 100%;
  text-anchor: middle;
  user-select: none;
}

.upland { stop-color: light-dark(#e6dcc0, #2a2c26) }
.lowland { stop-color: light-dark(#e4eed2, #1b2c26) }
.scenery { fill: none; stroke: light-dark(#7f86544d, #a7b98c33); stroke-width: 1.4; stroke-linejoin: round }
.sea { fill: light-dark(#a9d3e6, #1d4a63); stroke: light-dark(#f7f1d8, #3d4a40); stroke-width: 5 }

.reach {
  fill: none;
  stroke-linecap: round;
  stroke-linejoin: round;

  & .water { stroke: var(--water); transition: stroke-width 0.6s, stroke 0.6s }
  & .current { stroke: #fff9; stroke-width: 1.3; stroke-dasharray: 4 16 }
  &.full .water { stroke: var(--flood) }
  &.silent .water { stroke: var(--muted-foreground); stroke-dasharray: 3 4; stroke-linecap: butt; opacity: 0.6 }
  &.silent .current { display: none }
}

.travel {
  & rect { fill: var(--panel); stroke: var(--water) }
  & text { fill: var(--foreground); font-size: 10.5px }
}

.marker {
  cursor: pointer;
  outline: none;

  & text { fill: var(--foreground); stroke: var(--halo); stroke-width: 3.5; stroke-linejoin: round; paint-order: stroke }
  & .name { font: italic 14px var(--font-heading) }
  &.town .name { font: 700 16px var(--font-heading) }
  & .reading { font-size: 12px }
  & .unknown { stroke: none; font-size: 14px; font-weight: 700 }
  & .face { fill: var(--panel); stroke: var(--muted-foreground); stroke-width: 2 }
  &.town .face { stroke: var(--level); stroke-width: 5; transition: stroke 0.3s }
  & .depth { fill: var(--water) }
  & .halo { fill: transparent; stroke-width: 2 }
  &:hover .halo { stroke: var(--muted-foreground); stroke-dasharray: 2 3 }
  &[aria-pressed=true] .halo { stroke: var(--foreground); stroke-dasharray: none }
  &:focus-visible .halo { stroke: var(--ring); stroke-width: 3.5 }
}

.ripple { fill: var(--flood); opacity: 0.3 }
.cloud { fill: light-dark(#6d7f8c, #9fb0bc) }
.rain { stroke: var(--water); stroke-width: 1.6; stroke-dasharray: 3 2 }

@media (prefers-reduced-motion: no-preference) {
  .current { animation: flow 1.6s linear infinite }
  .rain { animation: flow 1.2s linear infinite }
  .ripple { animation: ripple 2s ease-in-out infinite alternate }
}

@keyframes flow { to { stroke-dashoffset: -20 } }
@keyframes ripple { from { transform: scale(0.8) } }

/* The whole map is shrunk to fit a phone, so its lettering is drawn larger. */
@media (width < 36rem) {
  .marker .name { font-size: 20px }
  .marker.town .name { font-size: 22px }
  .marker .reading { font-size: 18px; translate: 0 3px }
  .travel > * { scale: 1.35 }
}
