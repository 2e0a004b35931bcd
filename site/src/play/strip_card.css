header, footer { display: flex; align-items: center; gap: 0.25rem }
header > div, footer > small { flex: 1 }
footer { gap: 0.75rem }
footer small { color: var(--muted-foreground); line-height: 1.3 }

.so-far { color: var(--muted-foreground) }
.so-far.met { color: var(--met) }
.so-far.over, .so-far.under { color: var(--wrong) }

.flat { width: 100% }
.flat polygon { fill: var(--gauze); fill-opacity: 0.5 }
.flat .sure { fill: var(--thread); fill-opacity: 1 }
.flat .gone { fill: none; stroke: var(--seam) }

.parts { margin: 0 -0.4rem; padding: 0; list-style: none }

.parts li {
  display: grid;
  grid-template-columns: repeat(3, 1fr auto) 3.9rem;
  align-items: center;
  gap: clamp(0.1rem, 0.7vw, 0.6rem);
  margin: 0;
  padding: 0.2rem 0.4rem;
  border-radius: 6px;
  font-weight: 600;
  white-space: nowrap;
}

.parts li:hover { background: #ffffff0d }

.sign { color: var(--muted-foreground); font-weight: 400 }
.product { display: grid; justify-items: end; line-height: 1.2 }
.share, .sum { color: var(--hint) }
.share { font-size: 0.8rem }

.factor { display: flex; align-items: center; gap: 0.1rem; color: var(--tint) }
.factor svg { flex: none; width: 3rem }
.factor polygon { fill: #ffffff10; stroke-width: 1.3; stroke-linejoin: round }
.factor .crossed { fill: var(--tint); stroke: var(--tint) }
.factor .crossed.open { fill-opacity: 0.28 }
.factor .crossed.cut { fill: var(--pillow); stroke-opacity: 0.45; stroke-dasharray: 2 2 }

@media (max-width: 26rem) {
  .parts li { grid-template-columns: repeat(3, 1fr auto) 3.5rem; font-size: 0.85rem }
  .factor svg { width: 2.3rem }
}

@media (max-width: 22rem) {
  .factor { flex-direction: column }
}

@media (forced-colors: active) {
  .flat polygon { fill-opacity: 1 }
  .factor polygon:not(.crossed) { fill: var(--gauze); fill-opacity: 0.2 }
  .factor .crossed.cut { stroke-opacity: 1 }
}
