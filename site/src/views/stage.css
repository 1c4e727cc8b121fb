.stage {
  --edge: clamp(0.85rem, 2.6vw, 2rem);
  position: relative;
  overflow: hidden;
  border-radius: 1rem;
  background:
    radial-gradient(1px 1px at 30px 40px, #fff9, transparent) 0 0 / 173px 131px,
    radial-gradient(1.5px 1.5px at 120px 90px, #fff7, transparent) 0 0 / 241px 197px,
    linear-gradient(var(--deep-blue), #232a63 55%, var(--dusk) 85%);
  box-shadow: 0 0 0 1px #ffffff1a;
  user-select: none;
}

.far-hills {
  position: absolute;
  inset: 52% 0 0;
  background: linear-gradient(#1d2054, #171a48);
  clip-path: polygon(0 22%, 7% 8%, 15% 26%, 24% 14%, 33% 34%, 45% 10%, 53% 24%, 61% 17%, 72% 38%, 83% 12%, 91% 25%, 100% 6%, 100% 100%, 0 100%);
  opacity: 0.45;
  transition: opacity 1.2s;
}

.bars {
  position: relative;
  display: flex;
  margin: 0 var(--edge);
  padding: 0.5rem 0 0.25rem;
  list-style: none;
  font-size: clamp(0.6rem, 1.6vw, 0.75rem);
  color: #c9cdf5;
  white-space: nowrap;
}

.bars li { flex: 1; min-width: 0; margin: 0; padding-left: 0.2em; }

.sky {
  position: relative;
  height: calc(12 * var(--row));
  margin: 0 var(--edge);
  container-type: inline-size;
}

.sky > :global(*) { --note-size: clamp(5px, 46cqw / var(--ticks), 11px); }

.guides { position: absolute; inset: 0; width: 100%; height: 100%; pointer-events: none; }
.guides line { vector-effect: non-scaling-stroke; }
.row-line { stroke: #ffffff0f; }
.bar-line { stroke: #ffffff30; }

/* A laid tile stands on a mountain that fades down into the lake. */
.laid {
  --glide: 0.14s ease-out;
  position: absolute;
  bottom: 0;
  pointer-events: none;
  display: flex;
  flex-direction: column;
  transition: left var(--glide), top var(--glide);
}

.laid::after {
  content: "";
  flex: 1;
  background: linear-gradient(var(--tile), transparent 130%);
  opacity: 0.28;
}

.tile {
  position: relative;
  display: block;
  width: 100%;
  height: calc(var(--tile-rows) * var(--row));
  min-height: 0;
  padding: 0;
  border-radius: 6px 6px 0 0;
  background: color-mix(in oklab, var(--tile) 13%, transparent);
  box-shadow: inset 0 0 0 1px color-mix(in oklab, var(--tile) 55%, transparent);
  pointer-events: auto;
  touch-action: none;
  cursor: grab;
}

.tile[aria-pressed="true"] { box-shadow: inset 0 0 0 2px white, 0 0 20px -2px var(--tile); }

.ring, .house { position: absolute; pointer-events: none; }

.ring {
  width: calc(var(--note-size) * 2);
  aspect-ratio: 1;
  translate: -50% -50%;
  border: 1.5px solid var(--straw-faint);
  border-radius: 50%;
  transition: box-shadow 0.2s, border-color 0.2s;
}

.ring.lit { border: 2px solid var(--candle); box-shadow: 0 0 12px 3px var(--gold-glow); }

.house {
  left: 100%;
  display: grid;
  place-items: center;
  width: var(--edge);
  translate: 0 -50%;
  font-size: min(1.2rem, var(--edge) - 2px);
  color: var(--straw-dim);
}

.house.lit { color: var(--candle); filter: drop-shadow(0 0 5px var(--gold)); }

.playhead {
  position: absolute;
  inset-block: 0;
  width: calc(100% / var(--ticks));
  border-right: 1.5px solid #fff8;
  background: linear-gradient(90deg, transparent, #ffffff1c);
  translate: -50%;
  pointer-events: none;
  animation: sweep linear forwards;
}

@keyframes sweep { from { translate: -100%; } to { translate: 0; } }

.firefly {
  position: absolute;
  width: calc(var(--note-size) * 1.5);
  aspect-ratio: 1;
  translate: -50% -50%;
  border-radius: 50%;
  background: white;
  box-shadow: 0 0 8px 4px var(--candle), 0 0 28px 12px var(--gold-haze);
  pointer-events: none;
  transition: left 0.1s, top 0.1s;
}

/* When the tune is accepted the sun comes up, and the tiles merge into one range of mountains. */
.sunrise {
  position: absolute;
  inset: 0;
  background: linear-gradient(#33479b, #a35a9c 35%, #ff8f70 62%, #ffd08a 85%);
  opacity: 0;
  transition: opacity 1.2s;
}

.sunrise::after {
  content: "";
  position: absolute;
  top: 12%;
  left: 68%;
  width: calc(var(--row) * 3.6);
  aspect-ratio: 1;
  border-radius: 50%;
  background: #fff4cf;
  box-shadow: 0 0 60px 30px #ffe29aa0;
  translate: 0 160%;
  transition: translate 2.4s ease-out;
}

.dawn .sunrise { opacity: 1; }
.dawn .sunrise::after { translate: 0 0; }
.dawn .far-hills { opacity: 0.8; }
.dawn .bars { color: white; }
.dawn .laid { --rock: color-mix(in oklab, var(--tile) 62%, #3a1460); --rock-opacity: 1; }
.dawn .laid::after { background: linear-gradient(var(--rock), #1a1c4c); opacity: 1; margin-top: -1px; }
.dawn .tile { background: none; box-shadow: none; }
.dawn .tile[aria-pressed="true"] { box-shadow: 0 0 0 1px #ffffff70; }
.dawn .ring:not(.lit), .dawn .guides { opacity: 0; }

/* The stripes outlast the dawn, since the player may go on to try for fewer flips. */
.tile.flipped { background-image: var(--stripes); }
