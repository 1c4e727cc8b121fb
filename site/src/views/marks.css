.joins { position: absolute; inset: 0; width: 100%; height: 100%; pointer-events: none; }
.joins line { stroke-width: min(4px, 30cqw / var(--ticks)); stroke-linecap: round; vector-effect: non-scaling-stroke; }
.smooth { stroke: var(--good); }
.leap { stroke: var(--bad); stroke-dasharray: 2 7; }
.reach { fill: var(--good); opacity: 0.26; }

/* The next note may be a tick to the side, and the next mark a row above. Where that leaves little
   room, a mark loses its rim and its glow, and then narrows round its number. */
.mark {
  --face: max(var(--note-size) * 2, 15px);
  --width: min(var(--face) + 4px, 120cqw / var(--ticks));
  --height: min(var(--face) + 4px, var(--row) - 2px, var(--width) * 1.75);
  --rim: max(0px, (min(var(--width), var(--height)) - var(--face)) / 2);
  position: absolute;
  display: grid;
  place-content: center;
  width: var(--width);
  height: var(--height);
  translate: -50% -50%;
  border-radius: var(--face);
  background: var(--bad);
  box-shadow: inset 0 0 0 var(--rim) var(--on-bad), 0 0 calc(var(--rim) * 7) calc(var(--rim) / 2) #ff6b6b90;
  color: var(--on-bad);
  font-size: max(var(--note-size) * 1.25, 10px);
  font-weight: 800;
  line-height: 1;
  pointer-events: none;
  animation: appear 0.25s ease-out;
}

@keyframes appear { from { scale: 0; } }
