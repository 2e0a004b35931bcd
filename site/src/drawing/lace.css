.lace {
  display: block;
  width: 100%;
  overflow: visible;
  user-select: none;
}

.guide {
  stroke: var(--middle);
  stroke-opacity: 0.16;
  stroke-width: 0.7;
}

.guide.major {
  stroke: var(--large);
  stroke-opacity: 0.6;
  stroke-width: 1.1;
}

.tile {
  fill: var(--thread);
  transform-box: fill-box;
  transform-origin: center;
}

.tile.gone { fill-opacity: 0; scale: 0.2 }
.tile.faint { fill: var(--gauze); fill-opacity: 0.2 }
.tile.likely { fill: var(--gauze); fill-opacity: 0.34 }
.tile.nearly { fill: var(--gauze); fill-opacity: 0.52 }

.spotlight { --tint: var(--hint) }

.echo, .spotlight {
  fill: var(--tint);
  fill-opacity: 0.28;
  stroke: var(--tint);
  stroke-width: 1.3;
  stroke-linejoin: round;
}

@media (prefers-reduced-motion: no-preference) {
  .tile {
    transition: fill 0.25s, fill-opacity 0.25s, scale 0.25s;
    transition-delay: var(--ripple);
  }
}
