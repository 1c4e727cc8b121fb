strong, small { display: block; }
small { font-size: 0.85rem; line-height: 1.35; color: var(--faint-text); }

.summary { grid-area: 1 / 1; margin: 0; font-size: 1.05rem; font-weight: 600; }

.accepted { background: linear-gradient(150deg, #5a3472, var(--panel) 75%); }
.accepted .summary { font: 700 1.5rem var(--font-heading); }

.complaints, .rules { display: grid; gap: 0.7rem; margin: 0; padding: 0; list-style: none; }
.complaints { grid-area: 2 / 1; gap: 0.4rem; }
.complaints li, .rules li { margin: 0; }

.rules li, .complaint { display: flex; align-items: start; gap: 0.6rem; }

.complaint {
  justify-content: start;
  width: 100%;
  padding: 0.5rem;
  border-radius: 0.5rem;
  background: #ff6b6b1a;
  text-align: start;
  outline-offset: -2px;
  scroll-margin-bottom: 2.25rem;
}

.complaint:hover { background: #ff6b6b30; }

/* This clings to the foot of what's in sight, until the last complaint comes up and hides it. */
.more-below {
  grid-area: 1 / 1 / 3;
  place-self: end;
  position: sticky;
  bottom: 0.25rem;
  display: flex;
  align-items: center;
  gap: 0.25rem;
  margin: 0 0.25rem 0.25rem;
  padding: 0.15rem 0.6rem;
  border-radius: 1rem;
  background: var(--bad);
  color: var(--on-bad);
  font-size: 0.85rem;
  font-weight: 700;
}

.complaints li:last-child { position: relative; z-index: 1; background: var(--panel); }

.number-badge {
  flex: none;
  display: grid;
  place-items: center;
  width: 1.4rem;
  height: 1.4rem;
  border-radius: 50%;
  background: #ffffff22;
  font-size: 0.8rem;
  font-weight: 800;
}

.number-badge.broken { background: var(--bad); color: var(--on-bad); }
