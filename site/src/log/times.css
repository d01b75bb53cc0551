.times { display: grid; gap: 0.4rem; }
.time { display: flex; align-items: center; gap: 0.5rem; }
.time > :global(svg) { flex: none; width: 1.2rem; height: 1.2rem; margin-right: 0.2rem; color: var(--primary-text); }
.time label { flex: 1; display: flex; justify-content: space-between; align-items: center; gap: 0.5rem; overflow-wrap: anywhere; }
.time input { flex: none; width: 4.5rem; min-width: 0; font-weight: 650; text-align: center; }
.time input::placeholder { font-weight: 400; }

.note { display: flex; flex-wrap: wrap; align-items: center; gap: 0.25rem 0.5rem; margin: -0.2rem 0 0.1rem 1.9rem; font-size: 0.85rem; }
.note select { width: auto; min-height: 1.75rem; height: 1.75rem; padding-block: 0; }
.delay { color: var(--muted-foreground); }
.fate, .choice { font-weight: 400; }
.choice { width: fit-content; min-height: 1.5rem; }
