@import "stet/look";

@palette { color: #ffc857; gray: cool }

:root {
  --radius: 0.6rem;
  --font-heading: "Iowan Old Style", "Palatino Linotype", Palatino, Georgia, serif;
  --panel: #171b3d;
  --good: #7fe3b0;
  --bad: #ff6b6b;
  /* These mark a tile that counts as flipped. */
  --stripes: repeating-linear-gradient(135deg, #ffffff60 0 1.5px, transparent 1.5px 7px);
  /* The height of one step of the scale on the board. */
  --row: clamp(18px, min((100dvh - 350px) / 15, 5.4vw), 38px);
  background: #0b0d24;
  /* The board holds still as the panels grow and shrink. So the scroll bar doesn't come and go,
     and the browser doesn't scroll to follow a panel. */
  overflow-y: scroll;
  overflow-anchor: none;
}

/* It's always night here, so the look's dark grays give way to blues. */
.dark {
  --background: #0b0d24;
  --secondary: #262c5c;
  --accent: #343b78;
  --muted-foreground: #a9aed6;
  --card: #171b3d;
  --popover: #1d2249;
  --border: #ffffff22;
}

/* These are in the order of the names in words.stet. */
.color-0 { --tile: #ffb547; }
.color-1 { --tile: #3fd6c6; }
.color-2 { --tile: #b18cff; }
.color-3 { --tile: #b5e05a; }
.color-4 { --tile: #5cb4ff; }
.color-5 { --tile: #ff94d0; }
.color-6 { --tile: #e3cfa8; }

.page { max-width: 84rem; margin: 0 auto; padding: 0.75rem clamp(0.5rem, 2vw, 1.5rem); }

.masthead { display: flex; align-items: center; gap: 0.5rem; margin-bottom: 0.75rem; }
.masthead h1 { margin: 0; font-size: clamp(1rem, 4.8vw, 1.6rem); }
.masthead p { margin: 0.3rem 0 0 0.6rem; color: var(--muted-foreground); }
.masthead button:first-of-type { margin-left: auto; }

.workbench { display: grid; grid-template-columns: minmax(0, 1fr) 20rem; gap: 1.25rem; align-items: start; }
.play-area { display: grid; grid-template-columns: minmax(0, 1fr); gap: 0.75rem; }

.puzzle-bar { display: flex; flex-wrap: wrap; align-items: center; justify-content: space-between; gap: 0.5rem; }
.puzzle-title h2 { margin: 0; font-size: 1.25rem; }
.puzzle-title p { margin: 0; color: var(--muted-foreground); }

.side-panels { display: flex; flex-direction: column; gap: 0.75rem; }
.panel { display: grid; gap: 0.7rem; padding: 1rem; border-radius: 1rem; background: var(--panel); }
.panel h3 { margin: 0; font-size: 0.9rem; font-weight: 500; color: var(--muted-foreground); }

/* Beside the board, the panels run to the foot of the window, and scroll without moving the board. */
@media (width >= 60rem) and (height >= 32rem) {
  .side-panels { max-height: calc(100dvh - 4.25rem); overflow-y: auto; scrollbar-width: thin; }
}

@media (width < 60rem), (height < 32rem) {
  .side-panels > :first-child { order: 1; }
  .workbench { grid-template: auto 1fr / minmax(0, 1fr); }

  /* Any room that scrolling.stet keeps goes under the verdict, so the panels below stay in sight. */
  .side-panels { align-self: stretch; }
  .side-panels > :nth-child(2) { margin-bottom: auto; }
}

/* An upright phone has less space and smaller words, so that the tray fits under a full-sized sky. */
@media (width < 35rem) {
  .page { padding-top: 0.3rem; }
  .masthead { margin-bottom: 0.3rem; }
  .play-area { gap: 0.35rem; }
  .puzzle-bar { row-gap: 0.2rem; }
  .puzzle-title h2 { font-size: 1.1rem; }
  .puzzle-title p { font-size: 0.8rem; line-height: 1.25; }
}

/* A phone that's held sideways has the buttons beside the board. The tray stays under it, since a
   tile is taken back by dragging it down. */
@media (width >= 35rem) and (height < 32rem) {
  :root { --row: max(13px, (100dvh - 150px) / 15); }
  .page { padding: 0.25rem 0.5rem 0.75rem; }
  .masthead { margin-bottom: 0.25rem; }
  .masthead h1 { font-size: 1.1rem; }
  .masthead p { margin-top: 0; font-size: 0.85rem; }
  .masthead button { height: 2rem; min-height: 0; }
  .workbench { gap: 0.3rem; }
  .panel { padding-top: 0.3rem; }

  .play-area {
    grid-template:
      "stage bar" auto
      "stage tools" auto
      "stage coach" 1fr
      "tray coach" auto / minmax(0, 1fr) 17rem;
    gap: 0.3rem 0.5rem;
  }

  /* With no advice under them, the tools can run on beside the tray, and don't push it down. */
  .play-area > .stage + .tools { grid-row-end: -1; align-self: start; }

  .puzzle-bar { grid-area: bar; gap: 0.2rem; }
  .puzzle-title { width: 100%; }
  .puzzle-title h2 { font-size: 1rem; }
  .puzzle-title p { font-size: 0.8rem; line-height: 1.25; }

  /* A toast fits under the buttons, clear of the tray. */
  .notices { --toasts-inset: auto 0.5rem 0.5rem auto; width: 17rem; font-size: 0.85rem; }
}

@media (prefers-reduced-motion: reduce) {
  *, *::before, *::after { animation: none !important; transition: none !important; }
}
