.joins { position: absolute; inset: 0; width: 100%; height: 100%; pointer-events: none; }
.joins line { stroke-width: 4px; stroke-linecap: round; vector-effect: non-scaling-stroke; }
.smooth { stroke: var(--good); }
.leap { stroke: var(--bad); stroke-dasharray: 2 7; }
.reach { fill: var(--good); opacity: 0.26; }

.mark {
  position: absolute;
  display: grid;
  place-items: center;
  width: max(var(--note-size) * 2, 15px);
  height: max(var(--note-size) * 2, 15px);
  translate: -50% -50%;
  border-radius: 50%;
  background: var(--bad);
  box-shadow: 0 0 0 2px #2a0b14, 0 0 14px 3px #ff6b6b90;
  color: #2a0b14;
  font-size: max(var(--note-size) * 1.25, 10px);
  font-weight: 800;
  line-height: 1;
  pointer-events: none;
  animation: appear 0.25s ease-out;
}

@keyframes appear { from { scale: 0; } }
