.origin { margin: 0; color: var(--soft-text); }
.origin strong { color: var(--gold); }

.keepsakes { display: flex; gap: 0.4rem; }
.keepsakes button { flex: 1; }

.tunes {
  --skyline-height: 2.2rem;
  display: grid;
  grid-template-columns: repeat(auto-fill, minmax(4rem, 1fr));
  gap: 0.4rem;
  max-height: 8rem;
  padding: 2px;
  overflow-y: auto;
}

.tune { position: relative; overflow: hidden; padding: 0; border-radius: 0.4rem; background: var(--deep-blue); }
.tune[aria-pressed="true"] { box-shadow: 0 0 0 2px white; }
.star { position: absolute; top: 1px; right: 3px; font-size: 0.75rem; line-height: 1; color: var(--gold); }
.star :global(svg) { fill: currentColor; }
