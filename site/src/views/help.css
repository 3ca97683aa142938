.help { width: 46rem; max-width: calc(100vw - 2rem) }
h2 { outline: none }
h3 { margin-bottom: 0.4rem }
.parts { display: grid; grid-template-columns: repeat(auto-fit, minmax(15rem, 1fr)); gap: 1rem 2rem; margin-block: 1rem }
.parts p { margin: 0 0 0.45rem; font-size: 0.85rem }
