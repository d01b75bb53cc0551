h1 { margin: 0; font-size: 1.15rem; }
.weather { display: inline-flex; align-items: center; gap: 0.4rem; }
.missed { color: var(--late); font-weight: 600; }
.trips { --background: var(--card); }

/* A card on a phone gives its buttons no room of their own, which is too tight for a finger. */
.trips button.icon { min-width: 2.25rem; }
