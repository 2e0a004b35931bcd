.dealer { display: grid; gap: 0.6rem }
.waiting { outline: none }

/* It stays in the page so that a deal is announced, but takes no room until there is one. */
.waiting.idle { position: absolute }

p { margin: 0; color: var(--muted-foreground) }
