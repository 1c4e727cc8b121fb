.tray {
  display: flex;
  align-items: end;
  gap: clamp(0.4rem, 1.4vw, 1rem);
  padding: clamp(0.5rem, 1.4vw, 0.9rem);
  border-radius: 1rem;
  background: var(--panel);
  user-select: none;
}

.slot {
  --note-size: clamp(5px, 0.8vw, 8px);
  position: relative;
  flex: var(--tile-beats) 1 0;
  min-width: 0;
  height: calc(var(--tile-rows) * var(--row) * 0.55);
  min-height: 1.5rem;
  padding: 0;
  border-radius: 6px;
  background: color-mix(in oklab, var(--tile) 13%, transparent);
  box-shadow: inset 0 0 0 1px color-mix(in oklab, var(--tile) 55%, transparent);
  transition: opacity 0.2s;
  touch-action: none;
  cursor: grab;
}

.slot[aria-pressed="true"] { box-shadow: 0 0 0 2px white, 0 0 18px var(--tile); }
.slot.flipped { background-image: var(--stripes); }
.slot.is-laid { opacity: 0.22; box-shadow: none; cursor: pointer; }

/* A border on the slot itself would change its width, and move the others. */
.slot.is-laid::after { content: ""; position: absolute; inset: 0; border: 1px dashed var(--tile); border-radius: inherit; }

.carried {
  position: fixed;
  z-index: 2;
  width: calc(var(--tile-beats) * min(4.5vw, 3rem));
  translate: -50% -50%;
  box-shadow: 0 0 0 2px white, 0 0.5rem 1.5rem #000a;
  pointer-events: none;
}
