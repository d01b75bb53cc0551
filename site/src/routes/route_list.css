.route { display: flex; align-items: center; padding-top: 0.75rem; border-top: 1px solid var(--border); }
.route > div { flex: 1; min-width: 0; overflow-wrap: anywhere; }
h3 { margin: 0 0 0.4rem; font-size: 1rem; }
.line { display: flex; flex-wrap: wrap; align-items: center; row-gap: 0.4rem; }
.stop { padding: 0.1rem 0.6rem; border: 2px solid var(--primary); border-radius: 1rem; font-size: 0.85rem; }
.way { display: flex; align-items: center; gap: 0.25rem; color: var(--primary-text); }
.way::before, .way::after { content: ""; width: clamp(0.4rem, 2vw, 1.5rem); border-top: 2px solid var(--primary); }
