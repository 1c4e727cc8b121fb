.tools, .board-tools { display: flex; flex-wrap: wrap; align-items: center; gap: 0.4rem; }
.tools button { min-height: 2.5rem; }
.tools button.icon { min-width: 2.5rem; }

.play { min-width: 6rem; min-height: 2.5rem; margin-left: auto; }

.chosen { width: 5.2rem; white-space: nowrap; font-weight: 600; color: var(--tile); }

.flip {
  border-color: color-mix(in oklab, var(--tile) 70%, transparent);
  background: color-mix(in oklab, var(--tile) 18%, transparent);
}

.flip:hover { background: color-mix(in oklab, var(--tile) 32%, transparent); }

/* Either label fits with room to spare, so this keeps its width. */
.place { min-width: 7.5rem; margin-left: auto; padding-inline: 0.3rem; }

@media (width < 48rem) {
  .tools { display: grid; grid-template-columns: repeat(6, 1fr); }
  .tools button { min-width: 0; min-height: 2.75rem; padding-inline: 0.3rem; font-size: 0.875rem; grid-column: span 2; }
  .tools button.icon { width: auto; grid-column: span 1; }
  .tools .place { grid-area: 1 / 5 / 2 / 7; margin: 0; }
  .chosen { display: none; }
  .board-tools { flex: auto; flex-wrap: nowrap; min-width: 0; gap: 0.2rem; }
  .board-tools button.icon { flex-shrink: 1; min-width: 0; }
}

/* A phone that's held sideways, as in style.css. */
@media (width >= 35rem) and (height < 32rem) {
  .tools { grid-area: tools; display: grid; grid-template-columns: repeat(4, 1fr); gap: 0.3rem; }
  .tools button { min-width: 0; min-height: 2.5rem; padding-inline: 0.3rem; grid-column: span 2; }
  .tools button.icon { width: auto; grid-column: span 1; }
  .tools .place { grid-area: auto / span 2; margin: 0; }
  .chosen { display: none; }
  .board-tools { flex: 100%; flex-wrap: nowrap; gap: 0; }
  .board-tools button { height: 2.5rem; min-height: 0; padding-inline: 0.4rem; }
  .board-tools button.icon { flex: 1; width: 0; min-width: 0; padding: 0; }
  .play { min-width: 4.75rem; }
}
