.lake {
  position: relative;
  padding: 0 var(--edge) 0.3rem;
  border-top: 1px solid #ffffff30;
  background: linear-gradient(#141a45, #0b0e2b);
}

.bass, .beats { display: flex; }
.bass { height: 2.6rem; align-items: center; }

.bass-note {
  flex: 1;
  height: 7px;
  margin: 0 2px;
  border-radius: 4px;
  background: linear-gradient(90deg, var(--bass-blue), var(--bass-blue-faint));
  translate: 0 calc(var(--pitch) * -4px);
}

/* A number stands under the first half of its beat, where the rings are. */
.beat {
  flex: 1;
  min-width: 0;
  padding-right: calc(100% / var(--ticks));
  font-size: 0.75rem;
  text-align: center;
  color: #9aa0d0;
}

.beat.strong { font-weight: 700; color: var(--straw); }
.beat.now { color: white; text-shadow: 0 0 8px white; scale: 1.35; }
.bass-note.now { background: linear-gradient(90deg, white, var(--bass-blue)); box-shadow: 0 0 12px var(--bass-blue); }
