.picker { width: min(52rem, 100vw - 1.5rem); max-width: none; }

header { display: flex; align-items: center; justify-content: space-between; }
h2 { margin: 0; }
h3 { margin: 0 0 0.5rem; font-size: 1rem; }
h3 small { margin-left: 0.6rem; font-weight: 400; color: var(--faint-text); }

.cards { display: grid; grid-template-columns: repeat(4, minmax(0, 1fr)); gap: 0.6rem; }

.puzzle-card {
  display: grid;
  grid-template-columns: minmax(0, 1fr);
  gap: 0.15rem;
  padding: 0.6rem;
  border-radius: 0.6rem;
  background: var(--deep-blue);
  text-align: start;
}

.puzzle-card:hover { background: #2b3270; }
.puzzle-card[aria-current="true"] { box-shadow: 0 0 0 2px var(--primary); }
.puzzle-card small { display: flex; align-items: center; gap: 0.3rem; color: var(--faint-text); }
.standing-solved small { color: var(--good); }
.standing-starred small { color: var(--gold); }

.trails { display: grid; grid-template-columns: repeat(3, minmax(0, 1fr)); gap: 0.6rem; align-items: start; }
.trail { display: grid; border-radius: 0.6rem; background: var(--deep-blue); }
.trail form { display: grid; grid-template-columns: minmax(0, 1fr) auto; gap: 0.4rem; padding: 0.5rem 0.6rem 0.6rem; }
.trail input { width: 100%; min-width: 0; }
.trail p { margin: 0.4rem 0.6rem 0; font-size: 0.85rem; color: var(--bad); }
