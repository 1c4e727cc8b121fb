.coach-room { display: grid; color: var(--straw); }
.coach, .unsaid { grid-area: 1 / 1; margin: 0; }
.unsaid { visibility: hidden; }
.coach-room :global(svg) { display: inline; margin-right: 0.4rem; vertical-align: -0.15em; }

.help { width: min(38rem, 100vw - 1.5rem); max-width: none; }
header { display: flex; align-items: center; justify-content: space-between; }
h2 { margin: 0; }
h3 { margin-block: 1.25rem 0; }
.help p, ul { margin-block: 0.75rem 0; }
ul { padding-left: 1.2rem; list-style: disc; }
.help p, li { color: var(--soft-text); }
b { color: white; }

.keys { display: grid; grid-template-columns: repeat(auto-fill, minmax(13rem, 1fr)); gap: 0.2rem 2rem; }
