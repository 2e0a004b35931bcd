.level {
  --tint: var(--gauze);
  background: color-mix(in srgb, var(--tint) 16%, transparent);
  color: var(--tint);
  font-size: min(1em, 0.95rem);
  white-space: nowrap;
}

.gentle { --tint: var(--small) }
.tricky { --tint: var(--middle) }
.fiendish { --tint: var(--large) }
