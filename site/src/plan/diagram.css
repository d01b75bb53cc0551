.diagram {
  display: grid;
  grid-template-columns: fit-content(min(8rem, 22%)) minmax(0, 1fr);
  column-gap: 0.6rem;
  margin: 1.5rem 0.75rem 0 0;
}

.places { display: flex; flex-direction: column; justify-content: space-between; font-size: 0.8rem; }
.places span { display: flex; align-items: center; justify-content: end; height: 0; line-height: 1.1; text-align: end; }

.graph { position: relative; height: max(14rem, var(--legs) * 4.25rem); }
svg { display: block; width: 100%; height: 100%; overflow: visible; clip-path: inset(-4px 0); }
line, polyline { fill: none; stroke-linejoin: round; stroke-linecap: round; vector-effect: non-scaling-stroke; }

.place { stroke: var(--border); }
.run { stroke: var(--muted-foreground); stroke-dasharray: 2 4; opacity: 0.7; }
.day { stroke: var(--on-time); stroke-width: 1.5; opacity: 0.35; }
.day.late { stroke: var(--late); opacity: 0.7; }
.halo { stroke: #1c1917; stroke-width: 5; }
.picked { stroke: var(--amber); stroke-width: 3; }

.deadline { position: absolute; inset-block: 0; border-left: 1.5px dashed var(--foreground); }
.deadline span { position: absolute; bottom: 100%; translate: -50% -0.15rem; font-size: 0.8rem; white-space: nowrap; }
.under { grid-column: 2; }
