.panel.solved {
  gap: 0.8rem;
  padding: 1.1rem 1.25rem 1.25rem;
  border-color: transparent;
  background:
    linear-gradient(var(--panel), var(--panel)) padding-box,
    linear-gradient(110deg, var(--large), var(--middle), var(--small)) border-box;
}

.panel.solved h3 { color: var(--middle); font-size: 1.9rem }
