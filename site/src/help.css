.help { width: min(46rem, 100vw - 1rem); max-width: none; background: var(--panel) }

header { display: flex; align-items: center; justify-content: space-between }
h2 { font-size: 1.6rem }
h3 { margin-top: 1rem; font-size: 1.1rem }

.cuts { display: grid; grid-template-columns: repeat(3, 1fr); gap: 3% }

figure { position: relative; margin: 0 }
figcaption { margin-top: 0.4rem; color: var(--tint); font-size: 0.8rem; text-align: center }

.cutter { position: absolute; width: 24% }
.cutter polygon { fill: var(--tint); fill-opacity: 0.12 }
.cutter .kept { fill-opacity: 1 }
