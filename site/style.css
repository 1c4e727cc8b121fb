@import "stet/look";
@import "./screens.css";

@palette { color: #ffc857; gray: cool }

:root {
  --radius: 0.6rem;
  --font-heading: "Iowan Old Style", "Palatino Linotype", Palatino, Georgia, serif;
  --panel: #171b3d;
  --good: #7fe3b0;
  --bad: #ff6b6b;
  /* These mark a tile that counts as flipped. */
  --stripes: repeating-linear-gradient(135deg, #ffffff60 0 1.5px, transparent 1.5px 7px);
  background: #0b0d24;
  /* The board holds still as the panels grow and shrink. So the scroll bar doesn't come and go,
     and the browser doesn't scroll to follow a panel. */
  overflow-y: scroll;
  overflow-anchor: none;
}

/* It's always night here, so the look's dark grays give way to blues. */
.dark {
  --background: #0b0d24;
  --secondary: #262c5c;
  --accent: #343b78;
  --muted-foreground: #a9aed6;
  --card: #171b3d;
  --popover: #1d2249;
  --border: #ffffff22;
}

/* These are in the order of the names in words.stet. */
.color-0 { --tile: #ffb547; }
.color-1 { --tile: #3fd6c6; }
.color-2 { --tile: #b18cff; }
.color-3 { --tile: #b5e05a; }
.color-4 { --tile: #5cb4ff; }
.color-5 { --tile: #ff94d0; }
.color-6 { --tile: #e3cfa8; }

.panel { display: grid; gap: 0.7rem; padding: 1rem; border-radius: 1rem; background: var(--panel); }
.panel h3 { margin: 0; font-size: 0.9rem; font-weight: 500; color: var(--muted-foreground); }

@media (prefers-reduced-motion: reduce) {
  *, *::before, *::after { animation: none !important; transition: none !important; }
}
