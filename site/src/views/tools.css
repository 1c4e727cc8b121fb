.tools, .board-tools { display: flex; flex-wrap: wrap; align-items: center; gap: 0.4rem; }
.tools button { min-height: 2.5rem; }
.tools button.icon { min-width: 2.5rem; }

.play { min-width: 6rem; min-height: 2.5rem; margin-left: auto; }

.chosen { width: 5.2rem; white-space: nowrap; font-weight: 600; color: var(--tile); }

.flip {
  border-color: color-mix(in oklab, var(--tile) 70%, transparent);
  background: color-mix(in oklab, var(--tile) 18%, transparent);
}

.flip:hover { background: color-mix(in oklab, var(--tile) 32%, transparent); }

/* Either label fits with room to spare, so this keeps its width. */
.place { min-width: 7.5rem; margin-left: auto; padding-inline: 0.3rem; }
