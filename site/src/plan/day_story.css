.tiles { display: flex; flex-wrap: wrap; gap: 4px; max-height: 15rem; margin: -4px; padding: 4px; overflow-y: auto; }

.tile {
  display: grid;
  place-items: center;
  width: 1.75rem;
  height: 1.75rem;
  min-height: 0;
  padding: 0;
  border-radius: 0.35rem;
  color: var(--on-time);
  background: color-mix(in srgb, var(--on-time) 14%, var(--card));
}

.tile.late { color: var(--card); background: var(--late); }
.tile[aria-pressed="true"] { box-shadow: 0 0 0 2px var(--foreground); }

.story { display: grid; gap: 0.9rem; margin: 0.25rem 0 0; padding: 0; list-style: none; }
.story li { display: grid; grid-template-columns: 2.6rem 1.25rem 1fr; align-items: start; gap: 0.5rem; margin: 0; }
.story li > :global(svg) { margin-top: 0.15rem; color: var(--muted-foreground); }
.story time { font-weight: 650; font-variant-numeric: tabular-nums; }
.story small { display: block; color: var(--muted-foreground); }
.story .end { padding-top: 0.75rem; border-top: 1px solid var(--border); color: var(--on-time); }
.story .end b { grid-column: span 2; }
.story .end b:first-child { grid-column: 1 / -1; }
.story .late { color: var(--late); font-weight: 600; }
