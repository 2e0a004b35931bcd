.panel.hint {
  grid-template-columns: 1fr auto;
  align-items: center;
  padding: 0.6rem 0.5rem 0.6rem 1rem;
  border-color: color-mix(in srgb, var(--hint) 55%, transparent);
  background: color-mix(in srgb, var(--hint) 11%, var(--panel));
  line-height: 1.35;
}

.row { --gap: 0.25rem }
.more { background: var(--hint); color: var(--pillow) }
