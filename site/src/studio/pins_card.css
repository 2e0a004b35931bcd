button[aria-pressed="true"] { background: #414176; box-shadow: inset 0 0 0 1.5px var(--thread) }

@media (forced-colors: active) {
  button[aria-pressed="true"] { background: CanvasText; color: Canvas }
}
