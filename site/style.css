@import "stet/look";

@palette { color: #8d8cf5; buttons: ink }

/* The page is ivory thread on an indigo lace pillow, and each stencil has a color of its own. */
:root {
  color-scheme: dark;
  --thread: #fbf3e0;
  --gauze: #9aa0f0;
  --pillow: #12122b;
  --panel: #1b1b3b;
  --seam: #34345f;
  --large: #ff8f7a;
  --middle: #f7c95c;
  --small: #5fd6cf;
  --focus: #4da3ff;
  --hint: #f0a8ff;
  --met: #9be3a0;
  --wrong: #ff6584;
  --background: var(--pillow);
  --card: var(--panel);
  --popover: var(--panel);
  --border: var(--seam);
  --foreground: var(--thread);
  --font-size: 15px;
  --radius: 10px;
  --font-heading: "Iowan Old Style", "Palatino Linotype", Palatino, Georgia, serif;
}

body {
  min-height: 100dvh;
  background: radial-gradient(ellipse 60rem 45rem at 32% 26rem, #22224e, transparent) var(--pillow);
}

h1, h2, h3 { margin: 0; font-family: var(--font-heading); font-weight: 500 }

:where(button, .button):where(:not(.primary, .ghost, .plain)) {
  background: var(--seam);

  &:where(:hover:not(:disabled)) { background: #414176 }
}

.scale-large { --tint: var(--large) }
.scale-middle { --tint: var(--middle) }
.scale-small { --tint: var(--small) }

.masthead, main {
  max-width: 92rem;
  margin-inline: auto;
  padding-inline: clamp(0.75rem, 2.5vw, 2rem);
}

.masthead {
  display: flex;
  flex-wrap: wrap;
  align-items: center;
  justify-content: space-between;
  gap: 0.25rem 1rem;
  padding-block: 0.75rem;
}

.masthead h1 { display: flex; align-items: center; gap: 0.6rem; font-size: 1.45rem }
.masthead img { width: 1.3em }
.masthead nav { display: flex; flex-wrap: wrap; align-items: center; gap: 0.15rem }

.masthead nav > * {
  padding: 0.4rem 0.75rem;
  border-radius: 2rem;
  color: var(--muted-foreground);
  font: inherit;
  text-decoration: none;
  white-space: nowrap;
}

.masthead nav > :is(:hover, [aria-current]) { background: #ffffff14; color: var(--thread) }

/* This hears the shortcuts, so it's given the focus when a focused card goes away. */
.screen { outline: none }

/* Playing and designing share this layout, with the lace on one side and the tools on the other. */
.bench {
  display: grid;
  grid-template-columns: minmax(0, 1fr) clamp(24rem, 37vw, 32rem);
  gap: 1.5rem;
  align-items: start;
  padding-bottom: 1rem;
}

.picture {
  position: sticky;
  top: 1rem;
  width: min(100%, max(24rem, (100dvh - 5.5rem) * 1.07));
  margin-inline: auto;
}

.tools { display: grid; grid-template-columns: minmax(0, 1fr); gap: 0.9rem; padding-top: 0.5rem }

.toolbar { display: flex; flex-wrap: wrap; align-items: center; justify-content: end; gap: 0.25rem }
.toolbar h2 { flex: 1; font-size: 1.6rem }

/* A title with a level has a row to itself, so that nothing moves when the level comes. */
.toolbar hgroup { display: flex; flex: 100%; align-items: center; gap: 0.6rem }
.toolbar hgroup h2 { flex: none }

.panel {
  display: grid;
  grid-template-columns: minmax(0, 1fr);
  gap: 0.6rem;
  padding: 0.85rem 1rem;
  border: 1px solid var(--seam);
  border-radius: 14px;
  background: var(--panel);
}

.panel h3 { font-size: 1.25rem }
.panel p { margin: 0 }
b { color: var(--tint, inherit) }

@media (max-width: 52rem) {
  .masthead h1 { font-size: 1.1rem }
  .bench { grid-template-columns: minmax(0, 36rem); justify-content: center; gap: 0.6rem }
  .picture { position: static; width: 100% }
  .tools { display: contents }
  .toolbar { order: -1 }
  .toolbar h2 { font-size: 1.3rem }
}

/* The links share a row of their own, and each is still large enough for a finger. */
@media (max-width: 26rem) {
  .masthead nav { flex: 100%; gap: 0 }

  .masthead nav > * {
    display: grid;
    flex: auto;
    place-content: center;
    min-width: 2.75rem;
    min-height: 2.75rem;
    padding-inline: 0.25rem;
  }
}

/* A browser doesn't force the colors of an SVG drawing, so those follow the theme from here. The
   gauze is midway between black and white. */
@media (forced-colors: active) {
  svg {
    --thread: CanvasText;
    --gauze: #7276cf;
    --pillow: Canvas;
    --panel: Canvas;
    --seam: var(--gauze);
  }

  .masthead nav > [aria-current] { background: CanvasText; color: Canvas }
}

@media (forced-colors: active) and (prefers-color-scheme: light) {
  :root {
    --large: #b02a12;
    --middle: #7a5600;
    --small: #00665f;
    --focus: #0b57d0;
    --hint: #8a1fa8;
    --met: #0b6329;
    --wrong: #b8002e;
  }
}
