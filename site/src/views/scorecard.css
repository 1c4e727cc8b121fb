.scorecard { flex: auto; display: flex; align-items: center; gap: 0.75rem; margin-left: 1rem; }
.flip-count { display: flex; align-items: center; gap: 0.35rem; margin: 0; font-weight: 600; font-variant-numeric: tabular-nums; white-space: nowrap; }

/* This is the key to the stripes on the flipped tiles. */
.flip-count::before {
  content: "";
  width: 1em;
  height: 1em;
  border-radius: 3px;
  background: var(--stripes);
  box-shadow: inset 0 0 0 1px #fff9;
}
