/* The page's frame, and all that changes with the size of the screen. A desk's screen comes first.

   A view's own sheet is loaded after this one. So a rule that overrides it names a parent too, as
   in `.play-area .tray`. */

/* The height of one step of the scale on the board. */
:root { --row: clamp(18px, min((100dvh - 350px) / 15, 5.4vw), 38px); }

.page { max-width: 84rem; margin: 0 auto; padding: 0.75rem clamp(0.5rem, 2vw, 1.5rem); }

.masthead { display: flex; align-items: center; gap: 0.5rem; margin-bottom: 0.75rem; }
.masthead h1 { margin: 0; font-size: clamp(1rem, 4.8vw, 1.6rem); }
.masthead p { margin: 0.3rem 0 0 0.6rem; color: var(--muted-foreground); }
.masthead button:first-of-type { margin-left: auto; }

.workbench { display: grid; grid-template-columns: minmax(0, 1fr) 20rem; gap: 1.25rem; align-items: start; }
.play-area { display: grid; grid-template-columns: minmax(0, 1fr); gap: 0.75rem; }

.puzzle-bar { display: flex; flex-wrap: wrap; align-items: center; justify-content: space-between; gap: 0.5rem; }
.puzzle-title h2 { margin: 0; font-size: 1.25rem; }
.puzzle-title p { margin: 0; color: var(--muted-foreground); }

.side-panels { display: flex; flex-direction: column; gap: 0.75rem; }

/* Beside the board, the panels run to the foot of the window, and scroll without moving the board. */
@media (width >= 60rem) and (height >= 32rem) {
  .side-panels { max-height: calc(100dvh - 4.25rem); overflow-y: auto; scrollbar-width: thin; }
}

/* On any smaller screen they're under the board, and the rules come last. */
@media (width < 60rem), (height < 32rem) {
  .workbench { grid-template: auto 1fr / minmax(0, 1fr); }
  .rules-panel { order: 1; }

  /* Any room that scrolling.stet keeps goes under the verdict, so the panels below stay in sight. */
  .side-panels { align-self: stretch; }
  .verdict-panel { margin-bottom: auto; }
}

/* A phone, held either way, has the tile's tools in a grid, and the board's in one row. */
@media (width < 48rem), (height < 32rem) {
  .play-area .tools { display: grid; grid-template-columns: repeat(6, 1fr); }
  .play-area .tools button { min-width: 0; min-height: 2.75rem; padding-inline: 0.3rem; grid-column: span 2; }
  .play-area .tools button.icon { width: auto; grid-column: span 1; }
  .play-area .tools .place { grid-area: 1 / 5 / 2 / 7; margin: 0; }
  .play-area .chosen { display: none; }
  .play-area .board-tools { flex: auto; flex-wrap: nowrap; gap: 0.2rem; }
  .play-area .board-tools button.icon { flex-shrink: 1; min-width: 0; }

  /* This has only the room that a clue has in the twelve. */
  .play-area .scorecard { justify-content: space-between; gap: 0; margin: 0; font-size: 0.8rem; }
  .play-area .scorecard button { height: 2rem; min-height: 0; padding-inline: 0.3rem; font-size: inherit; }
}

/* A narrow screen squeezes the buttons, however high it is. */
@media (width < 48rem) {
  .play-area .tools button { font-size: 0.875rem; }
  .play-area .board-tools { min-width: 0; }
}

/* The list of puzzles has fewer columns. */
@media (width < 40rem) {
  .picker .trails { grid-template-columns: minmax(0, 1fr); }
  .picker .cards { grid-template-columns: repeat(2, minmax(0, 1fr)); }
  .picker h3 small { display: block; margin: 0; }
}

/* An upright phone has less space and smaller words, so that the tray fits under a full-sized sky. */
@media (width < 35rem) {
  .page { padding-top: 0.3rem; }
  .masthead { margin-bottom: 0.3rem; }
  .play-area { gap: 0.35rem; }
  .puzzle-bar { row-gap: 0.2rem; }
  .puzzle-title h2 { font-size: 1.1rem; }
  .puzzle-title p { font-size: 0.8rem; line-height: 1.25; }
  .play-area .coach-room { font-size: 0.85rem; line-height: 1.25; }
}

/* A phone that's held sideways has the buttons beside the board. The tray stays under it, since a
   tile is taken back by dragging it down. */
@media (width >= 35rem) and (height < 32rem) {
  :root { --row: max(13px, (100dvh - 150px) / 15); }
  .page { padding: 0.25rem 0.5rem 0.75rem; }
  .masthead { margin-bottom: 0.25rem; }
  .masthead h1 { font-size: 1.1rem; }
  .masthead p { margin-top: 0; font-size: 0.85rem; }
  .masthead button { height: 2rem; min-height: 0; }
  .workbench { gap: 0.3rem; }
  .side-panels .panel { padding-top: 0.3rem; }

  .play-area {
    grid-template:
      "stage bar" auto
      "stage tools" auto
      "stage coach" 1fr
      "tray coach" auto / minmax(0, 1fr) 17rem;
    gap: 0.3rem 0.5rem;
  }

  .play-area .stage { --edge: 1rem; grid-area: stage; align-self: start; }
  .play-area .bars { padding-block: 0.1rem 0; }
  .play-area .lake { padding-bottom: 0; }
  .play-area .bass { height: 1.25rem; }
  .play-area .bass-note { height: 4px; translate: 0 calc(var(--pitch) * -2px); }
  .play-area .notice { min-height: 2.1rem; padding-left: 0.5rem; font-size: 0.8rem; }
  .play-area .notice button { width: 1.75rem; }

  .play-area .tray { grid-area: tray; gap: 0.4rem; padding: 0.35rem; border-radius: 0.6rem; }
  .play-area .slot { --note-size: 5px; height: calc(var(--tile-rows) * var(--row) * 0.4); min-height: 2rem; }

  .puzzle-bar { grid-area: bar; gap: 0.2rem; }
  .puzzle-title { width: 100%; }
  .puzzle-title h2 { font-size: 1rem; }
  .puzzle-title p { font-size: 0.8rem; line-height: 1.25; }
  .play-area .board-tools { flex: 100%; gap: 0; }
  .play-area .board-tools button { height: 2.5rem; min-height: 0; padding-inline: 0.4rem; }
  .play-area .board-tools button.icon { flex: 1; width: 0; padding: 0; }
  .play-area .play { min-width: 4.75rem; }

  .play-area .tools { grid-area: tools; grid-template-columns: repeat(4, 1fr); gap: 0.3rem; }
  .play-area .tools button { min-height: 2.5rem; }
  .play-area .tools .place { grid-area: auto / span 2; }
  .play-area .coach-room { grid-area: coach; font-size: 0.8rem; line-height: 1.25; }

  /* With no advice under them, the tools can run on beside the tray, and don't push it down. */
  .play-area:not(.coached) .tools { grid-row-end: -1; align-self: start; }

  /* A toast fits under the buttons, clear of the tray. */
  .toasts { --toasts-inset: auto 0.5rem 0.5rem auto; width: 17rem; font-size: 0.85rem; }
}
