.lace {
  display: block;
  width: 100%;
  overflow: visible;
  user-select: none;
}

.guide {
  stroke: var(--middle);
  stroke-opacity: 0.16;
  stroke-width: 0.7;
}

.guide.major {
  stroke: var(--large);
  stroke-opacity: 0.6;
  stroke-width: 1.1;
}

.tile {
  fill: var(--thread);
  transform-box: fill-box;
  transform-origin: 50% 66.67%;
}

.tile.down { transform-origin: 50% 33.33% }

.tile.gone { fill-opacity: 0; scale: 0.2 }
.tile.faint { fill: var(--gauze); fill-opacity: 0.2 }
.tile.likely { fill: var(--gauze); fill-opacity: 0.34 }
.tile.nearly { fill: var(--gauze); fill-opacity: 0.52 }

.dyed .tile { fill: url(#dye) }
.dyed .tile.sure.down { fill-opacity: 0.7 }
.dyed .guide { opacity: 0.3 }

.spotlight { --tint: var(--hint) }

.echo, .spotlight {
  fill: var(--tint);
  fill-opacity: 0.28;
  stroke: var(--tint);
  stroke-width: 1.3;
  stroke-linejoin: round;
}

@media (prefers-reduced-motion: no-preference) {
  .tile {
    transition: fill 0.25s, fill-opacity 0.25s, scale 0.25s;
    transition-delay: var(--ripple);
  }

  .dyed .tile { animation: bloom 0.7s calc(var(--ripple) * 3) ease-in-out }
}

@keyframes bloom {
  40% { transform: scale(0.3) rotate(60deg) }
  100% { transform: rotate(120deg) }
}

/* Fainter tiles would be lost, so they're smaller instead. */
@media (forced-colors: active) {
  .tile.faint { fill-opacity: 1; scale: 0.55 }
  .tile.likely { fill-opacity: 1; scale: 0.7 }
  .tile.nearly { fill-opacity: 1; scale: 0.85 }
  .dyed .tile { fill: var(--thread) }
}
