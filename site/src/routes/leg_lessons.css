.lesson { display: grid; grid-template-columns: 1.4rem minmax(0, 1fr) 24%; align-items: center; gap: 0.75rem; padding-right: 1rem; }
.lesson > :global(svg) { justify-self: center; color: var(--muted-foreground); }
.words { display: grid; line-height: 1.3; }
.words b { color: var(--late); font-weight: 600; }

.range { position: relative; height: 6px; border-radius: 3px; background: var(--muted); }
.reach { position: absolute; inset-block: 0; border-radius: 3px; background: color-mix(in srgb, var(--on-time) 45%, var(--card)); }
.usual { position: absolute; top: -3px; width: 12px; height: 12px; translate: -50%; border-radius: 50%; background: var(--on-time); }
