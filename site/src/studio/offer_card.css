/* It stays in the page so that a warning is announced, but takes no room until there is one. */
.warning:empty { position: absolute }

/* Most checks are over in a moment, and shouldn't make the row flicker at each click. */
.row button:disabled { animation: stay-lit 250ms }
.row .muted { animation: stay-hidden 250ms }

@keyframes stay-lit { from, to { opacity: 1 } }
@keyframes stay-hidden { from, to { opacity: 0 } }
