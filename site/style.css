@import "stet/look";
@import "./screens.css";

@palette { color: #ffc857; gray: cool }

:root {
  --radius: 0.6rem;
  --font-heading: "Iowan Old Style", "Palatino Linotype", Palatino, Georgia, serif;

  /* Gold is for stars and glows, straw for what guides the player, and candle for what's lit. */
  --gold: #ffd966;
  --gold-glow: #ffd966b0;
  --gold-haze: #ffd966a0;
  --straw: #ffe9a8;
  --straw-dim: #ffe9a8a0;
  --straw-faint: #ffe9a873;
  --candle: #fff6d6;

  --night: #0b0d24;
  --deep-blue: #10143a;
  --panel: #171b3d;
  --dusk: #4b3a78;
  --bass-blue: #8fa3ff;
  --bass-blue-faint: #8fa3ff30;
  --soft-text: #d7daf5;
  --faint-text: #b9bde0;

  --good: #7fe3b0;
  --bad: #ff6b6b;
  --on-bad: #2a0b14;

  /* These mark a tile that counts as flipped. */
  --stripes: repeating-linear-gradient(135deg, #ffffff60 0 1.5px, transparent 1.5px 7px);

  background: var(--night);
  /* The board holds still as the panels grow and shrink. So the scroll bar doesn't come and go,
     and the browser doesn't scroll to follow a panel. */
  overflow-y: scroll;
  overflow-anchor: none;
}

/* It's always night here, so the look's dark grays give way to blues. */
.dark {
  --background: var(--night);
  --secondary: #262c5c;
  --accent: #343b78;
  --muted-foreground: #a9aed6;
  --card: var(--panel);
  --popover: #1d2249;
  --border: #ffffff22;
}

/* These are in the order of the names in words.stet. */
.color-0 { --tile: #ffb547; }
.color-1 { --tile: #3fd6c6; }
.color-2 { --tile: #b18cff; }
.color-3 { --tile: #b5e05a; }
.color-4 { --tile: #5cb4ff; }
.color-5 { --tile: #ff94d0; }
.color-6 { --tile: #e3cfa8; }

.panel { display: grid; gap: 0.7rem; padding: 1rem; border-radius: 1rem; background: var(--panel); }
.panel h3 { margin: 0; font-size: 0.9rem; font-weight: 500; color: var(--muted-foreground); }

@media (prefers-reduced-motion: reduce) {
  *, *::before, *::after { animation: none !important; transition: none !important; }
}
