/* The drawing is already flipped, so these two mirrors cancel out. Only the outer one takes time to
   follow a flip, and that's what shows the tile turning over. A laid tile turns upside down
   in step with its frame's glide, so that its first note holds still. */
.turntable { transition: scale 0.3s ease-in-out, transform var(--glide, 0.3s ease-in-out); }

.turntable, .ridge {
  scale: var(--across) 1;
  transform: scaleY(var(--down));
  position: absolute;
  inset: 0;
  width: 100%;
  height: 100%;
  max-width: none;
  pointer-events: none;
}

.slope { fill: var(--rock, var(--tile)); opacity: var(--rock-opacity, 0.62); }

.crest, .note {
  fill: none;
  stroke-linecap: round;
  stroke-linejoin: round;
  vector-effect: non-scaling-stroke;
}

.crest { stroke: var(--tile); stroke-width: 2.5px; }
.note { stroke: color-mix(in oklab, var(--tile) 30%, white); stroke-width: var(--note-size); }

.skyline { display: block; width: 100%; height: var(--skyline-height, 3.2rem); }
.skyline path { fill: var(--tile); opacity: 0.9; }
.skyline .waiting { opacity: 0.45; }
