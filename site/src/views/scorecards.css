.scorecards { display: grid; grid-template-columns: repeat(auto-fit, minmax(min(19rem, 100%), 1fr)); gap: 0.8rem }
section { display: grid; align-content: start; gap: 0.35rem; padding: 0.8rem 1rem }
header { display: flex; gap: 0.5rem; align-items: baseline; justify-content: space-between }
h2 { font: 700 1.15rem var(--font-heading) }
p { margin: 0; color: var(--muted-foreground); font-size: 0.8rem }

.standing { color: var(--muted-foreground); font-size: 0.78rem; font-weight: 600; white-space: nowrap }
[data-standing=ahead] { color: var(--success) }
[data-standing=behind] { color: var(--destructive) }

dl { display: grid; grid-template-columns: 1fr; gap: 0; margin: 0 }
dl > div { display: grid; grid-template-columns: 3.6rem 1fr; align-items: center }
dd { display: grid; grid-template-columns: 2.8rem 1fr; gap: 0.7rem; align-items: center; margin: 0 }
b { font-size: 1.45rem; line-height: 1.25; text-align: right }

.track { height: 10px; border-radius: 5px; background: var(--paper) }
.track span { display: block; height: 100%; border-radius: inherit; background: var(--input) }
[data-who=You] .track span { background: var(--water) }
