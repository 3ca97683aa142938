@import "stet/look";

@palette { color: #14667f; gray: warm }

:root {
  --font-heading: "Iowan Old Style", "Palatino Linotype", Palatino, Georgia, serif;
  --radius: 10px;
  --paper: light-dark(#f4f1e8, #141513);
  --panel: light-dark(#fffefb, #1f211e);
  --rule: light-dark(#dfd9c9, #383b35);
  --water: light-dark(#2f86b3, #58b2e0);
  --flood: light-dark(#174f9c, #8dbcff);
  --hatch: repeating-linear-gradient(135deg, var(--muted-foreground) 0 2px, transparent 2px 6px);
}

html, body { background: var(--paper); font-variant-numeric: tabular-nums }

/* Whatever has a level takes its colors from here: a mark, an ink for text, and a wash behind it. */
[data-level=normal] { --level: light-dark(#4b9468, #62b584); --level-ink: light-dark(#25633e, #9bdcb5) }
[data-level=watch] { --level: light-dark(#e5a816, #eebb3f); --level-ink: light-dark(#765200, #f5d582) }
[data-level=warning] { --level: light-dark(#d5412f, #f26a58); --level-ink: light-dark(#a42414, #ffab9f) }
[data-level=receding] { --level: light-dark(#8a72c4, #a993e3); --level-ink: light-dark(#57409a, #cfc1f7) }
[data-level] { --level-wash: color-mix(in srgb, var(--level) 15%, var(--panel)) }

.level-tag {
  padding: 0 0.45rem;
  border: 1px solid var(--level);
  border-radius: 1rem;
  background: var(--level-wash);
  color: var(--level-ink);
  font-size: 0.75rem;
  font-weight: 600;
  white-space: nowrap;
}

.panel {
  min-width: 0;
  border: 1px solid var(--rule);
  border-radius: var(--radius);
  background: var(--panel);
}

.controls { display: flex; flex-wrap: wrap; gap: 0.5rem; align-items: center }

/* In high contrast, the look gives a chosen button this pair of colors, and the browser leaves it
   alone. A view's sheet that replaced only one of them would hide the button's words. */
@media (forced-colors: active) {
  button:is([aria-pressed=true], [aria-current]) { background: Highlight !important; color: HighlightText !important }
}

/* The debrief behind a replay doesn't scroll, and keeps its width so that it keeps its place. */
:root:has(.replay) { overflow: hidden; scrollbar-gutter: stable }
