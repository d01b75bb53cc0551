.legs { display: grid; grid-template-columns: repeat(auto-fill, minmax(min(24rem, 100%), 1fr)); gap: 0.75rem; margin: 0; padding: 0; list-style: none; }
.legs:empty { display: none; }
.leg { display: grid; align-content: start; gap: 0.5rem; margin: 0; padding: 0.75rem 0.5rem 0.75rem 1rem; border: 1px solid var(--border); border-radius: 0.6rem; }
.title { display: flex; align-items: center; }
.title > :global(svg) { flex: none; width: 1.4rem; height: 1.4rem; color: var(--primary-text); }
.title > div { flex: 1; display: grid; margin-left: 0.75rem; overflow-wrap: anywhere; }
