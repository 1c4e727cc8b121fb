.scorecard { flex: auto; display: flex; align-items: center; gap: 0.75rem; margin-left: 1rem; }
.flip-count { display: flex; align-items: center; gap: 0.35rem; margin: 0; font-weight: 600; font-variant-numeric: tabular-nums; white-space: nowrap; }

/* This is the key to the stripes on the flipped tiles. */
.flip-count::before {
  content: "";
  width: 1em;
  height: 1em;
  border-radius: 3px;
  background: var(--stripes);
  box-shadow: inset 0 0 0 1px #fff9;
}

/* On a phone, this has only the room that a clue has in the twelve. */
@media (width < 48rem), (height < 32rem) {
  .scorecard { justify-content: space-between; gap: 0; margin: 0; font-size: 0.8rem; }
  .scorecard :global(button) { height: 2rem; min-height: 0; padding-inline: 0.3rem; font-size: inherit; }
}
