@import "stet/look";

@palette { color: #8d8cf5; buttons: ink }

/* The page is ivory thread on an indigo lace pillow, and each stencil has a color of its own. */
:root {
  --thread: #fbf3e0;
  --gauze: #9aa0f0;
  --pillow: #12122b;
  --panel: #1b1b3b;
  --seam: #34345f;
  --large: #ff8f7a;
  --middle: #f7c95c;
  --small: #5fd6cf;
  --focus: #4da3ff;
  --met: #9be3a0;
  --wrong: #ff6584;
  --radius: 10px;
  --font-heading: "Iowan Old Style", "Palatino Linotype", Palatino, Georgia, serif;
}

body {
  min-height: 100dvh;
  background: radial-gradient(ellipse 60rem 45rem at 32% 26rem, #22224e, transparent) var(--pillow);
}

h1, h2 { font-weight: 500 }
