.stencils {
  display: grid;
  grid-template-columns: repeat(3, 1fr);
  gap: 0.25rem;
}

.stencil { margin: 0 }

.stencil > svg {
  display: block;
  width: 100%;
  overflow: visible;
  user-select: none;
  touch-action: manipulation;
  -webkit-tap-highlight-color: transparent;
}

figcaption {
  display: flex;
  justify-content: center;
  align-items: center;
  gap: 0.5rem;
  margin-top: 0.3rem;
  color: var(--tint);
  font-weight: 600;
}

figcaption small {
  display: flex;
  align-items: center;
  gap: 0.2rem;
  color: var(--muted-foreground);
  font-weight: 400;
}

.cell { cursor: pointer; outline: none; opacity: 1; stroke-linejoin: round }
.locked .cell { cursor: default }

.face { fill: var(--tint); stroke: var(--tint); stroke-width: 0.4; transition: fill-opacity 0.15s }
.open .face { fill-opacity: 0.24; stroke-opacity: 0.8 }
.cut .face { fill: var(--pillow); stroke-opacity: 0.25 }
.locked .kept .face { fill-opacity: 0.6; stroke-opacity: 0 }

.rim { fill: transparent; stroke-width: 0.9 }
.lit .rim { stroke: var(--focus) }
.cell:focus-visible .rim { stroke: white; stroke-width: 1.3 }

@media (hover: hover) {
  .cell:hover .rim { stroke: var(--thread) }
}

text {
  fill: var(--tint);
  font-size: 6.5px;
  font-weight: 700;
  text-anchor: middle;
  dominant-baseline: central;
  pointer-events: none;
}

.cut text { fill-opacity: 0.6; font-weight: 400 }

@media (forced-colors: active) {
  .cut .face { stroke-opacity: 0.8 }
  .locked .kept .face { fill-opacity: 0.75 }
  .cell:focus-visible .rim { stroke: var(--thread) }
  .cell text { fill: var(--thread); fill-opacity: 1 }
}
