@import "stet/look";

@palette { color: #12715a; gray: warm }

:root {
  --radius: 0.5rem;
  --amber: #ffc64a;
  --on-time: light-dark(#1d8a6e, #4cc4a3);
  --late: light-dark(#d2452c, #ff8a70);
}

.screen {
  display: grid;
  grid-template-columns: minmax(0, 1fr);
  align-content: start;
  gap: 1rem;
  width: 100%;
  max-width: 70rem;
  margin-inline: auto;
  padding: 1.25rem clamp(0.75rem, 3vw, 1.5rem) 3rem;
}

.leg-chain { display: inline-flex; align-items: center; gap: 0.4rem; opacity: 0.75; }

.panel {
  display: grid;
  grid-template-columns: minmax(0, 1fr);
  align-content: start;
  gap: 0.75rem;
  margin: 0;
  padding: clamp(0.9rem, 3vw, 1.25rem);
  border: 1px solid var(--border);
  border-radius: 0.75rem;
  background: var(--card);
}

.panel > header { display: flex; justify-content: space-between; align-items: start; gap: 1rem; }
.panel > header > :last-child:not(:first-child) { flex: none; }
.panel h2 { margin: 0; font-size: 1.15rem; }
.panel p { margin: 0; }
.panel tr { --row-background: var(--card); }
