.book { display: grid; gap: 1.25rem; padding-block: 0.5rem 3rem }
h2 { font-size: 1.9rem }
h3 { font-size: 1.35rem }
hgroup p { color: var(--muted-foreground) }

section {
  display: grid;
  grid-template-columns: 14rem 1fr;
  gap: 0.75rem 2rem;
  align-items: start;
  padding-top: 1.25rem;
  border-top: 1px solid var(--seam);
}

ul {
  display: grid;
  grid-template-columns: repeat(6, 1fr);
  gap: 0.6rem;
  margin: 0;
  padding: 0;
  list-style: none;
}

li { margin: 0 }

a {
  display: grid;
  gap: 0.2rem;
  padding: 0.75rem 0.6rem 0.2rem;
  border: 1px solid #2a2a52;
  border-radius: 14px;
  background: var(--panel);
  color: var(--muted-foreground);
  text-align: center;
  text-decoration: none;
}

a:hover { border-color: var(--gauze) }
small { min-height: 1lh }

.beyond a {
  grid-template-columns: minmax(0, 1fr);
  justify-items: center;
  padding-inline: 0.4rem;
  font-size: 0.8rem;
}

.beyond div > p { margin: 0.4rem 0 0 }

.uncut { width: 100% }
.uncut polygon { fill: var(--gauze); fill-opacity: 0.14; stroke-width: 0.5 }
.uncut text { fill: var(--thread); font: 15px var(--font-heading); text-anchor: middle }
[data-state="begun"] polygon { stroke: var(--middle); stroke-dasharray: 2 1.5 }

@media (max-width: 52rem) {
  section { grid-template-columns: 1fr }
  ul { grid-template-columns: repeat(auto-fill, minmax(6rem, 1fr)) }
}
