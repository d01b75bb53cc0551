.risks { display: grid; gap: 1rem; margin: 0; padding: 0; list-style: none; }
.risks li { display: grid; grid-template-columns: 1fr auto; align-items: center; gap: 0.15rem 0.75rem; margin: 0; }
.cause { grid-column: 1 / -1; }
.risks b { order: 1; font-size: 0.85rem; font-variant-numeric: tabular-nums; }
.track { height: 0.5rem; border-radius: 1rem; background: var(--muted); }
.track div { height: 100%; border-radius: inherit; background: var(--late); transition: width 0.2s; }
