.lake {
  position: relative;
  padding: 0 var(--edge) 0.3rem;
  border-top: 1px solid #ffffff30;
  background: linear-gradient(#141a45, #0b0e2b);
}

.bass, .beats { display: flex; }
.bass { height: 2.6rem; align-items: center; }

.bass-note {
  flex: 1;
  height: 7px;
  margin: 0 2px;
  border-radius: 4px;
  background: linear-gradient(90deg, #8fa3ff, #8fa3ff30);
  translate: 0 calc(var(--pitch) * -4px);
}

/* A number stands under the first half of its beat, where the rings are. */
.beat {
  flex: 1;
  min-width: 0;
  padding-right: calc(100% / var(--ticks));
  font-size: 0.75rem;
  text-align: center;
  color: #9aa0d0;
}

.beat.strong { font-weight: 700; color: #ffe9a8; }
.beat.now { color: white; text-shadow: 0 0 8px white; scale: 1.35; }
.bass-note.now { background: linear-gradient(90deg, white, #8fa3ff); box-shadow: 0 0 12px #8fa3ff; }
