.pin, .shaft {
  --edge: var(--thread);
  --head: var(--thread);
  --figure: var(--pillow);
}

.pin { cursor: pointer; outline: none }

.met { --edge: #5f9a73; --head: #17302f; --figure: var(--met) }
.over, .under { --edge: var(--wrong); --head: var(--wrong) }
.off { --edge: #4b4b80; --head: var(--panel); --figure: #a3a7d6 }
.undecided { --edge: #4b4b80; --head: #4b4b80; --figure: var(--thread) }

/* The page's pins are mostly known in a moment, and shouldn't flicker at each cut. */
.undecided, .undecided * { transition: fill 0s 250ms, stroke 0s 250ms }

circle { fill: var(--head); stroke: var(--edge); stroke-width: 1.5; paint-order: stroke }

.shaft {
  fill: none;
  stroke: var(--edge);
  stroke-width: 1.5;
  stroke-linecap: round;
  stroke-linejoin: round;
}

text {
  fill: var(--figure);
  font-size: calc(var(--head-radius) * 17 / 15);
  font-weight: 700;
  text-anchor: middle;
  dominant-baseline: central;
}

.ribbon {
  fill: var(--focus);
  fill-opacity: 0.2;
  stroke: var(--focus);
  stroke-width: 2.4;
  stroke-linejoin: round;
  opacity: 0;
  pointer-events: none;
  transition: opacity 0.15s;
}

.pin:is(:hover, :focus-visible) + .ribbon { opacity: 0.65 }
.pin.lit + .ribbon { opacity: 1 }
.pin.lit circle { stroke: var(--focus); stroke-width: 7 }
.pin:focus-visible circle { stroke: var(--middle); stroke-width: 8 }
.shaft.lit { stroke: var(--focus); stroke-width: 2.4 }

.thread { stroke: var(--focus); stroke-width: 1.5 }
.pin-name { --figure: var(--pillow); pointer-events: none }
.pin-name rect { fill: var(--focus) }
.pin-name text { font-size: 14px }

@media (max-width: 32rem) {
  text { font-size: calc(var(--head-radius) * 22 / 17) }
  .pin.lit circle, .pin:focus-visible circle { stroke-width: 6 }
}

@media (forced-colors: active) {
  .shaft { stroke-width: 2.4 }
  .met { --edge: var(--met); --head: var(--pillow) }
  .off, .undecided { --edge: var(--gauze); --figure: var(--thread) }
  .undecided { --head: color-mix(in srgb, var(--gauze) 40%, var(--pillow)) }
}
